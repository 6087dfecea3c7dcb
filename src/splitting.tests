expect split("  Don't eat 1,000 T. rexes!") == ["dont", "eat", "1000", "rexes", ","]
expect split("a nut. Rex roars") == ["a", "nut", ",", "rex", "roars"]
expect split("\u{1b}[2Jcrème\tbrûlée") == ["2jcrème", "brûlée"]
