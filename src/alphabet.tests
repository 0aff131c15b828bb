import ./samples { listed_words }

test "accents only break ties in alphabetical order" {
  expect listed_words("zoo été f ete etf e étés") == "e ete été étés etf f zoo"
  expect listed_words("masta maße masse øl om ok 9 10") == "10 9 masse maße masta ok øl om"
}

test "a letter that Unicode doesn't take apart goes with its plain letters" {
  (letter, plain) = each(
    ("æ", "ae"),
    ("đ", "d"),
    ("ð", "d"),
    ("ı", "i"),
    ("ł", "l"),
    ("ø", "o"),
    ("œ", "oe"),
    ("ß", "ss"),
  )
  expect listed_words("{plain}n {letter}m {plain}m {plain}l")
    == "{plain}l {plain}m {letter}m {plain}n"
}

test "long words are in alphabetical order too" {
  expect listed_words("internationalizer internationalizéd internationalize internationalized")
    == "internationalize internationalized internationalizéd internationalizer"
}
