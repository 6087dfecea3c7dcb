import ./animal
import ./playing { reply_to }
import ./prose { Page }
import ./splitting { words_in }
import ./world { Food }

test "a long name may be misspelled, but a short one may not" {
  expect words_in("tricerotops") == [:food(:triceratops, :one)]
  expect words_in("stegasorus") == [:food(:stegosaurus, :one)]
  expect words_in("wish") == [:unknown("wish")]
}

fn food_named(name: Str) -> Food? {
  if words_in(name).last() is some(:food(food, _)) { food } else { none }
}

// Every way to drop, change or add one letter after the first.
fn slips_of(name: Str) -> List<Text> {
  var typed = List<Text>()
  for at in 1..name.size {
    typed.push("{name[..at]}{name[at + 1..]}")
    for letter in "aeginoprstuy".chars {
      typed.push("{name[..at]}{letter}{name[at + 1..]}")
      typed.push("{name[..at]}{letter}{name[at..]}")
    }
  }

  typed
}

// What each animal on the opening list is as a food. A new one has to be added here.
table food_offered_as(title: Str) -> Food? {
  "T. rex"        => :tyrannosaur
  "Triceratops"   => :triceratops
  "Stegosaurus"   => :stegosaurus
  "Velociraptor"  => :raptor
  "Brachiosaurus" => :longneck
  else            => none
}

test "an animal on the opening list is never taken for another, even with a slip" {
  var page = Page()
  animal.ask(edit page)
  titles = page.lines.filter(line => line.starts_with("  ")).map(line => "{line[5..]}")
  title = titles[each(0..titles.size)]
  meant = food_offered_as(title)
  expect food_named(title) == meant
  for typed in slips_of(title) {
    expect food_named(typed) is none or food_named(typed) == meant
  }
}

test "a long name with a slip is still the food that was meant" {
  for name, meant in foods {
    if name.size < 11 { continue }
    for typed in slips_of(name) {
      // One slip can spell another animal's right name: apatosaurus and anatosaurus.
      expect food_named(typed) == if picture_book.words().has(typed) { none } else { meant }
    }
  }

  expect food_named(each("tiranosaurus", "teranosaurus", "tyranasaurus")) == :tyrannosaur
}

const picture_book = "alamosaurus albertosaurus allosaurus amargasaurus ampelosaurus anatosaurus "
  + "argentinosaurus barosaurus baryonyx camarasaurus carnotaurus ceratosaurus deinocheirus "
  + "deinosuchus dilophosaurus dimetrodon elasmosaurus giganotosaurus ichthyosaurus mammoth "
  + "megalodon mosasaurus oviraptor plesiosaurus pliosaurus protoceratops sarcosuchus scutosaurus "
  + "shunosaurus spinosaurus stegoceras styracosaurus styxosaurus supersaurus tarbosaurus "
  + "teratosaurus therizinosaurus titanosaurus torosaurus torvosaurus troodon tylosaurus"

test "a well-known animal that's no food is unknown, in any of its forms" {
  for name in picture_book.words() {
    short = name.replace("saurus", "saur")
    for typed in ["{name}", "{name}es", short, "{short}s", name.replace("ll", "l")] {
      expect words_in(typed) == [:unknown(typed)]
    }
  }
}

// Some 8,500 English words were tried as meals, and these are the ones that lie near a food's name.
test "a word that's spelled right isn't a slip for a food" {
  word = each(
    "inspect",
    "insert",
    "infect",
    "inject",
    "mamma",
    "selfish",
    "flowed",
    "flowery",
    "musses",
    "scrimp",
    "vegetate",
  )
  for typed in ["{word}", "{word}s", "{word}ed"] { expect words_in(typed) == [:unknown(typed)] }
  expect food_named(each("insekt", "beatle", "bettle")) == :beetle
}

test "inspecting a frog doesn't feed me an insect" {
  expect reply_to(["1", "I inspect a frog"]) == reply_to(["1", "I see a frog"])
}
