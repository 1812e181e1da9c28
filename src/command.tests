import ./helpers { at }

expect parse(each("go c4", "C4", "  GO \t c4 ")) == :order(:go(at("C4"), none))
expect parse(each("go bin", "bin")) == :order(:go(at("A5"), none))
expect parse(each("e", "go e")) == :order(:once(:step(:e)))
expect parse("e4") == :order(:go(at("E4"), none))
expect parse("fake") == :order(:once(:fake))
expect parse("bury k9") == :order(:go(at("K9"), :bury))
expect parse("follow Otto") == :order(:follow(:otto))
expect parse(each("help", "?")) == :help
expect parse(each("", " ")) == :carry_on
expect parse(each("go", "go z1", "dig n", "follow you", "look c4", "bury c4 now", "wüff")) is none
