// Builds the game's output: whole lines that fit a terminal, and small pieces of English.
import unicode
import unicode/wrapping

const width = 78
const unbreakable_space = "\u{a0}"

pub type Page { pub readonly lines: List<Text> = [] }

pub fn Page.new() -> Page { Page {} }

// Adds a paragraph that starts with `label`, and lines up under its own first word.
pub fn Page.item(edit self, label: Str, text: Str) {
  indent = " ".repeat(label.size)
  rows = wrapping.at_spaces(text, F64(width - label.size), word => F64(unicode.display_width(word)))
  for at, wrapped in rows {
    row = wrapped.replace(unbreakable_space, " ")

    @lines.push("{if at == 0 { label } else { indent[..] }}{row}")
  }
}

pub fn Page.say(edit self, text: Str) { @item("", text) }

pub fn Page.gap(edit self) {
  if @lines.last() != "" { @lines.push("") }
}

pub fn Page.heading(edit self, title: Str) {
  @gap()
  @say("=== {title} ===")
}

// Keeps a few words together on one line of a page.
pub fn unbroken(text: Str) -> Text { text.replace(" ", unbreakable_space) }

// Joins the items as in "figs, nuts and fish", naming each just once.
pub fn list(items: [Text], last_word: Str = "and") -> Text {
  distinct = Set.of(items).keys()
  last = distinct.last() else return "nothing"
  if distinct.size == 1 { return last }
  "{distinct[..distinct.size - 1].join(", ")} {last_word} {last}"
}

// This suits a noun that starts with a consonant, and adds "s" for its plural.
pub fn counted(count: Int, noun: Str) -> Text {
  if count == 1 { "a {noun}" } else { "{count.with_commas()} {noun}s" }
}

pub fn capitalized(text: Str) -> Text {
  first = unicode.first_graphemes(text, 1)
  "{unicode.upper(first)}{text[first.size..]}"
}

expect list(["figs"]) == "figs"
expect list(["figs", "nuts", "figs", "fish"], "or") == "figs, nuts or fish"
expect counted(1, "fig seed") == "a fig seed" and counted(2, "fig seed") == "2 fig seeds"
expect capitalized("élan") == "Élan"

test "a long item wraps under its first word" {
  var page = Page()
  page.item(" 1. ", "roar ".repeat(16))
  expect page.lines == [" 1. " + "roar ".repeat(15).trim_end(), "    roar"]
}

test "unbroken words move to the next line together" {
  var page = Page()
  page.say("roar ".repeat(14) + unbroken("[A1: fig seed]"))
  expect page.lines.last() == "[A1: fig seed]"
}
