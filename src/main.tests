// These tests run the real main on a simulated machine.
import server/scenarios { CommandResult, run_command, start_command, write_file }

fn with_tool(scene: fn()) {
  scenarios.run(main, autostart: false, files: [("one", "see you"), ("two", "see\nyou")], scene)
}

fn prints(stdout: Text) -> CommandResult { CommandResult { stdout } }

test "it counts the frequent phrases" with scenarios {
  with_tool(() => {
    expect run_command("-c 2", input: "See you. You go, see you")
      == prints("3\tyou\t\n2\tsee\tyou:2\n2\tsee you\t\n")
    expect run_command("", input: "") == prints("")
    expect run_command("", input: "a. b. ".repeat(4) + "b") == prints("5\tb\t\n")
  })
}

test "files are counted together, and each ends a sentence" with scenarios {
  with_tool(() => {
    expect run_command("-c 1 one - two", input: "see")
      == prints("3\tsee\tyou:2\n2\tsee you\t\n2\tyou\t\n")

    write_file("three", "see\nyou. See")
    expect run_command("-c 2 one - three", input: "you see")
      == prints("4\tsee\tyou:2\n2\tsee you\t\n3\tyou\t\n")
  })
}

test "each option" with scenarios {
  with_tool(() => {
    expect run_command("-c 1 --lines two") == prints("1\tsee\t\n1\tyou\t\n")
    expect run_command("--min-count 1 --max-words 1 one") == prints("1\tsee\t\n1\tyou\t\n")
    expect run_command("-c 1 --top 0 --memory 1 one")
      == prints("1\tsee\t\n1\tsee you\t\n1\tyou\t\n")
    expect run_command("-c 9223372036854775807 -m 68719476736 one") == prints("")
    for bad in ["-c 0", "-n 0", "-n 7", "-k -1", "-m 0", "-m 68719476737"] {
      expect run_command("{bad} one").exit_code == 2
    }
  })
}

test "by default, phrases have up to six words and three continuations" with scenarios {
  with_tool(() => {
    expect run_command("-c 1", input: "a e. a d. a c. a b").stdout.lines()[0] == "4\ta\tb:1 c:1 d:1"
    expect run_command("", input: "a ".repeat(11)).stdout.lines().last() == "6\ta a a a a a\t"
  })
}

test "tied continuations are cut off in alphabetical order" with scenarios {
  with_tool(() => {
    input = "Go up. " + "Go up. Go out. Go in. Go on. ".repeat(5) + "Go by. ".repeat(4)
    expect run_command("", input: input) == prints(
      "25\tgo\tup:6 in:5 on:5\n6\tgo up\t\n5\tgo in\t\n5\tgo on\t\n5\tgo out\t\n"
        + "6\tup\t\n5\tin\t\n5\ton\t\n5\tout\t\n"
    )
  })
}

test "one alphabetical order serves every language" with scenarios {
  with_tool(() => {
    input = "zoo été ete øl om masta maße masse ice i'll 9 10 мой моих\n"
    in_order = "10 9 ete été i'll ice masse maße masta øl om zoo мой моих"
    expect run_command("-c 1 -n 1", input: input)
      == prints(in_order.words().map(word => "1\t{word}\t\n").join(""))
  })
}

test "a full stop ends a sentence unless it's between digits" with scenarios {
  with_tool(() => {
    input = "Pay 1,000.50 now, Mr. Li. Pay 1,000.50 cash now, Mr. Li.\n"
    expect run_command("-c 2", input: input) == prints(
      "2\t1,000.50\t\n2\tli\t\n2\tmr\t\n2\tnow\tmr:2\n2\tnow mr\t\n"
        + "2\tpay\t1,000.50:2\n2\tpay 1,000.50\t\n"
    )
  })
}

test "an emoticon, a no-break space, ‘ and other scripts' digits aren't special" with scenarios {
  with_tool(() => {
    expect run_command("-c 1 -n 2", input: "you <3\n\u{a0}\ndon‘t. ३.१४\n") == prints(
      "1\t3\tdon:1\n1\t3 don\t\n1\tdon\tt:1\n1\tdon t\t\n1\tt\t\n"
        + "1\tyou\t3:1\n1\tyou 3\t\n1\t१४\t\n1\t३\t\n"
    )
  })
}

test "an emoji question or exclamation mark ends a sentence" with scenarios {
  with_tool(() => {
    expect run_command("-c 1 -n 2", input: "coming❓ yes❗\u{fe0f} good❔ok❕ bye 😀 now\n")
      == prints(
        "1\tbye\tnow:1\n1\tbye now\t\n1\tcoming\t\n1\tgood\t\n1\tnow\t\n1\tok\t\n1\tyes\t\n"
      )
  })
}

test "a semicolon ends a sentence only straight after a Greek word" with scenarios {
  with_tool(() => {
    expect run_command("-c 1 -n 2", input: "τι κάνεις; καλά. γιατι\u{301};καλά. ΤΙ; καλά\n")
      == prints("3\tκαλά\t\n2\tτι\tκάνεις:1\n1\tτι κάνεις\t\n1\tγιατί\t\n1\tκάνεις\t\n")
    expect run_command("-c 1 -n 2", input: "one; two. το 2020; ναι. ναι ; one\n") == prints(
      "2\tone\ttwo:1\n1\tone two\t\n2\tναι\tone:1\n1\tναι one\t\n"
        + "1\t2020\tναι:1\n1\t2020 ναι\t\n1\ttwo\t\n1\tτο\t2020:1\n1\tτο 2020\t\n"
    )
  })
}

test "a middle dot between two l's is part of the word, and sorts after z" with scenarios {
  with_tool(() => {
    input = "la col·lecció. LA COL·LECCIÓ. la colze. la colze. al·b. col· la\n"
    expect run_command("-c 1 -n 2", input: input) == prints(
      "5\tla\tcolze:2 col·lecció:2\n2\tla colze\t\n2\tla col·lecció\t\n2\tcolze\t\n"
        + "2\tcol·lecció\t\n1\tal\tb:1\n1\tal b\t\n1\tb\t\n1\tcol\tla:1\n1\tcol la\t\n"
    )
  })
}

test "an ignored character breaks no word" with scenarios {
  with_tool(() => {
    input =
      "Ինչպե՞ս ես։ ինչպես ե՛ս։ some\u{2060}thing. some\u{200e}thing. \u{200f}something\u{61c}\n"
    expect run_command("-c 2", input: input)
      == prints("3\tsomething\t\n2\tես\t\n2\tինչպես\tես:2\n2\tինչպես ես\t\n")
  })
}

test "the modifier letter apostrophe is an apostrophe" with scenarios {
  with_tool(() => {
    expect run_command("-c 3", input: "don\u{2bc}t go. don’t go. don't go. \u{2bc}go\u{2bc}\n")
      == prints("4\tgo\t\n3\tdon't\tgo:3\n3\tdon't go\t\n")
  })
}

test "the lower case of İ is a plain i" with scenarios {
  with_tool(() => {
    input = "İyi geceler. Sana iyi geceler. I\u{307}YI\u{307}. i\u{307}yi. ılık. Ilık. ilik.\n"
    expect run_command("-c 2", input: input)
      == prints("4\tiyi\tgeceler:2\n2\tiyi geceler\t\n2\tgeceler\t\n")
  })
}

test "with --lines, every kind of line break ends a sentence" with scenarios {
  with_tool(() => {
    input = "see you\rsee you\u{2028}see you\u{85}see you\u{b}see you\u{c}see you\r\nsee you\r"
    expect run_command("--lines -c 1", input: input)
      == prints("7\tsee\tyou:7\n7\tsee you\t\n7\tyou\t\n")
  })
}

test "two line breaks of any kind make a blank line, and CRs go with their LF" with scenarios {
  with_tool(() => {
    input = "see\ryou\r\rsee\r\nyou\u{2028} \u{2028}see\r\r\nyou\n\t\u{85}see\u{2028}you\r\n\r\n"
      + "see\u{c}you\n"
    expect run_command("-c 1", input: input) == prints("5\tsee\tyou:5\n5\tsee you\t\n5\tyou\t\n")
  })
}

test "a rare opener adds to the mark's count, and a stretch with no word doesn't" with scenarios {
  with_tool(() => {
    input = "Zed go home. Yan go home?! … 😀. \"Go home\"\n\ngo xi home\n"
    expect run_command("--as-typed -c 2 -n 2", input: input)
      == prints("4\t<s>\tgo:2\n2\t<s> go\t\n4\tgo\thome:3\n3\tgo home\t\n4\thome\t\n")
    expect run_command("--as-typed -c 1", input: "?! … 😀\n\n") == prints("")
  })
}

test "the mark is one of a phrase's six words, and is listed by its count" with scenarios {
  with_tool(() => {
    expect run_command("--as-typed -c 1", input: "Ha ha ha ha ha ha ha\n") == prints(
      "7\tha\tha:6\n6\tha ha\tha:5\n5\tha ha ha\tha:4\n4\tha ha ha ha\tha:3\n"
        + "3\tha ha ha ha ha\tha:2\n2\tha ha ha ha ha ha\t\n"
        + "1\t<s>\tha:1\n1\t<s> ha\tha:1\n1\t<s> ha ha\tha:1\n1\t<s> ha ha ha\tha:1\n"
        + "1\t<s> ha ha ha ha\tha:1\n1\t<s> ha ha ha ha ha\t\n"
    )
    expect run_command("--as-typed -c 1 -n 1", input: "10 <s>")
      == prints("1\t<s>\t\n1\t10\t\n1\ts\t\n")
  })
}

test "each file opens a sentence, and so does each line if asked" with scenarios {
  with_tool(() => {
    expect run_command("--as-typed -c 3 one - two", input: "see")
      == prints("3\t<s>\tsee:3\n3\t<s> see\t\n3\tsee\t\n")
    expect run_command("--as-typed -c 3 --lines one two") == prints("3\t<s>\t\n")
  })
}

test "a word is printed in its usual spelling everywhere, but only if asked" with scenarios {
  with_tool(() => {
    input = "See you in London. See you in london! I think I’m in London. I'm late.\n"
    marked = "4\t<s>\tsee:2\n2\t<s> see\tyou:2\n2\t<s> see you\tin:2\n"
      + "2\t<s> see you in\tLondon:2\n2\t<s> see you in London\t\n"
    others = "3\tin\tLondon:3\n3\tin London\t\n3\tLondon\t\n2\tI'm\t\n"
      + "2\tsee\tyou:2\n2\tsee you\tin:2\n2\tsee you in\tLondon:2\n2\tsee you in London\t\n"
      + "2\tyou\tin:2\n2\tyou in\tLondon:2\n2\tyou in London\t\n"
    expect run_command("--as-typed -c 2", input: input) == prints(marked + others)
    expect run_command("-c 2", input: input) == prints(others.lower_ascii())
  })
}

test "capitals change no order" with scenarios {
  with_tool(() => {
    write_file("a.txt", "Hi Bob\nHi apple")
    write_file("b.txt", "Hi Bob\nHi apple\n")
    expect run_command("--as-typed --lines -c 2 -k 1 a.txt b.txt") == prints(
      "4\t<s>\thi:4\n4\t<s> hi\tapple:2\n2\t<s> hi apple\t\n2\t<s> hi Bob\t\n"
        + "4\thi\tapple:2\n2\thi apple\t\n2\thi Bob\t\n2\tapple\t\n2\tBob\t\n"
    )
  })
}

test "first words have no say in a spelling, and lower case wins a tie" with scenarios {
  with_tool(() => {
    input = "Thanks. Thanks. so thanks PARIS Paris US us NYC nyc NYC iPhone 10 10 10 10. IPhone\n"
    expect run_command("--as-typed -c 2 -n 1", input: input)
      == prints("4\t<s>\t\n4\t10\t\n3\tNYC\t\n3\tthanks\t\n2\tiPhone\t\n2\tParis\t\n2\tus\t\n")
  })
}

test "spellings are made uniform before they're counted" with scenarios {
  with_tool(() => {
    input =
      "so I’m I'm I\u{2bc}m i'm i'm Zoë Zoe\u{308} Zo\u{ad}ë zoë zoë Ἀγάπη ἀγάπη <s> <S> <S>\n"
    expect run_command("--as-typed -c 2 -n 1", input: input)
      == prints("5\tI'm\t\n5\tZoë\t\n3\tS\t\n2\tἀγάπη\t\n")
  })
}

test "the next likeliest continuation takes a blocked word's place" with scenarios {
  with_tool(() => {
    write_file("block.txt", "hell\n")
    input =
      "The hell. The hell! The HELL? The time. The time. The plan. The plan. The way. The way.\n"
    expect run_command("--block block.txt -c 2 -k 2", input: input) == prints(
      "9\tthe\tplan:2 time:2\n2\tthe plan\t\n2\tthe time\t\n2\tthe way\t\n"
        + "2\tplan\t\n2\ttime\t\n2\tway\t\n"
    )
  })
}

test "only whole words are blocked" with scenarios {
  with_tool(() => {
    write_file("block.txt", "hell\ncafé\n")
    input = "Hello. Hell's. Hell-bent. Shell. Hell. Cafe. Café.\n"
    expect run_command("--block block.txt -c 1 -n 1", input: input)
      == prints("1\tcafe\t\n1\thell's\t\n1\thell-bent\t\n1\thello\t\n1\tshell\t\n")
  })
}

test "some spellings of a blocked word need their own lines" with scenarios {
  with_tool(() => {
    input = "SCHEISSE. ΜΑΛΑΚΑΣ. IŞIK. ｈｅｌｌ."
    write_file("block.txt", "scheiße\nμαλάκας\nışık\nhell\n")
    expect run_command("--block block.txt -c 1", input: input)
      == prints("1\tişik\t\n1\tscheisse\t\n1\tμαλακας\t\n1\tｈｅｌｌ\t\n")

    write_file("block.txt", input.replace(" ", "\n"))
    expect run_command("--block block.txt -c 1", input: input) == prints("")
  })
}

test "a word is blocked however it's typed, in the list or in the text" with scenarios {
  with_tool(() => {
    write_file(
      "block.txt",
      "\u{feff}DARN\r\n\r\n  \"y’all\",\r\n***\r\ndarn\r\nCAFE\u{301}\r\nhalf\u{2011}wit",
    )
    input = "Darn. Oh da\u{ad}rn! Y'all. Oh y\u{2bc}all. Café. Oh half-wit.\n"
    expect run_command("--block block.txt -c 1", input: input) == prints("3\toh\t\n")
  })
}

test "İ is blocked as i is, and is printed where it's usual" with scenarios {
  with_tool(() => {
    write_file("block.txt", "ibne\nİsmail\n")
    input = "İbne. Seni İBNE. Selam ismail. Selam İzmir. Selam İzmir.\n"
    expect run_command("--block block.txt --as-typed -c 1 -n 2", input: input) == prints(
      "5\t<s>\tselam:3 seni:1\n3\t<s> selam\t\n1\t<s> seni\t\n"
        + "3\tselam\tİzmir:2\n2\tselam İzmir\t\n2\tİzmir\t\n1\tseni\t\n"
    )
  })
}

test "the keycap digits and ℹ are emoji, in the text and in a block list" with scenarios {
  with_tool(() => {
    write_file("block.txt", "ℹ\u{fe0f}Zed\n1\u{fe0f}\u{20e3} Yan\n$$$\n")
    input = "1\u{fe0f}\u{20e3}Buy milk. ℹ\u{fe0f}Buy 2\u{20e3} milk. ✅Buyℹmilk. "
      + "buy 32\u{fe0f}\u{20e3}milk. 3.1\u{fe0f}\u{20e3}milk. "
      + "1\u{fe0f}\u{20e3}Zed. Zed2\u{fe0f}\u{20e3}. ℹ\u{fe0f}Yan.\n"
    expect run_command("--block block.txt -c 1 -n 2", input: input) == prints(
      "5\tmilk\t\n4\tbuy\tmilk:3 3:1\n3\tbuy milk\t\n1\tbuy 3\t\n2\t3\tmilk:1\n1\t3 milk\t\n"
    )
  })
}

test "an invisible character lets no blocked word through" with scenarios {
  with_tool(() => {
    write_file("block.txt", "darn\nhe\u{200d}ck\n")
    input = "darn\u{fe0f}. da\u{34f}rn. darn\u{fe0e}. darn\u{e0100}. da\u{200d}rn. DA\u{200c}RN. "
      + "heck. love\u{fe0f} you. love you. a\u{200c}b. ab.\n"
    expect run_command("--block block.txt -c 1", input: input)
      == prints("2\tlove\tyou:2\n2\tlove you\t\n2\tyou\t\n1\tab\t\n1\ta\u{200c}b\t\n")
  })
}

test "a block list works with the other options" with scenarios {
  with_tool(() => {
    write_file("block.txt", "dammit\n")
    input = "In London, dammit. In London, Dammit! I'm late, dammit.\n"
    expect run_command("--block block.txt --as-typed -c 2", input: input) == prints(
      "3\t<s>\tin:2\n2\t<s> in\tLondon:2\n2\t<s> in London\t\n"
        + "2\tin\tLondon:2\n2\tin London\t\n2\tLondon\t\n"
    )

    write_file("a.txt", "call me Zed\ncall me zed")
    write_file("b.txt", "call me\nZED\n")
    write_file("block.txt", "Zed\nnowhere\n")
    expect run_command("--block block.txt --lines -c 2 a.txt b.txt")
      == prints("3\tcall\tme:3\n3\tcall me\t\n3\tme\t\n")
  })
}

test "an empty block list changes nothing, and several are all used" with scenarios {
  with_tool(() => {
    write_file("block.txt", "")
    expect run_command("--block block.txt -c 2", input: "See you. See you.\n")
      == prints("2\tsee\tyou:2\n2\tsee you\t\n2\tyou\t\n")

    write_file("block.txt", "soon")
    expect run_command("--block two --block block.txt -c 1", input: "Oh, see you soon")
      == prints("1\toh\t\n")

    write_file("a.txt", "hell\n")
    write_file("b.txt", "darn\n")
    input = "Hell no. Darn no. The hell is. The darn is.\n"
    expect run_command("--block a.txt --block b.txt --as-typed -c 2", input: input)
      == prints("4\t<s>\tthe:2\n2\t<s> the\t\n2\tis\t\n2\tno\t\n2\tthe\t\n")
  })
}

test "no phrase skips a blocked word, and the word after one opens nothing" with scenarios {
  with_tool(() => {
    write_file("block.txt", "hell\n<s>")
    expect run_command("--block block.txt -c 1", input: "The hell is. The hell is.")
      == prints("2\tis\t\n2\tthe\t\n")
    expect run_command("--block block.txt --as-typed -c 1", input: "Hell, Bob. Hell! <S>")
      == prints("3\t<s>\t\n1\tBob\t\n")
  })
}

test "a disguised word in a block list is refused, and blocks no innocent one" with scenarios {
  with_tool(() => {
    (list, line_number) = each(("hell\n***\na$$\n", 3), ("$hit\n", 1))
    write_file("block.txt", list)
    expect run_command("--block block.txt -c 1", input: "a big hit\n") == CommandResult {
      exit_code: 2,
      stderr: "phrases: block.txt: a word and the sign \"$\" on line {line_number}\n",
    }
  })
}

test "a bad block list is reported before the text, and nothing is listed" with scenarios {
  with_tool(() => {
    write_file("block.txt", "hell\n\ndarn it\nheck\n")
    write_file("latin", concat(["ok\ncaf", [0xe9]]))
    write_file("bad", concat(["a", [0xff]]))
    (code, message, list) = each(
      (u8(2), "block.txt: more than one word on line 3", "block.txt"),
      (u8(2), "\"missing.txt\": no such file or folder", "missing.txt"),
      (u8(1), "latin: not UTF-8 at byte 6", "latin"),
    )
    for rest in ["", "x", "bad", "--block bad"] {
      expect run_command("--block {list} -c 1 {rest}", input: "Is it on?\n")
        == CommandResult { exit_code: code, stderr: "phrases: {message}\n" }
    }
  })
}

test "nothing is listed if any input can't be read" with scenarios {
  with_tool(() => {
    write_file("latin", concat(["caf", [0xe9]]))
    expect run_command("-c 1 one latin")
      == CommandResult { exit_code: 1, stderr: "phrases: latin: not UTF-8 at byte 3\n" }
    expect run_command("-c 1 latin x").exit_code == 1  // The first problem is the one reported.
    expect run_command("-c 1 one x")
      == CommandResult { exit_code: 2, stderr: "phrases: \"x\": no such file or folder\n" }
  })
}

test "a reader that goes away ends the tool with 141" with scenarios {
  with_tool(() => {
    process = start_command("-c 1 one")
    process.close_output()
    expect process.wait_for_exit(1m) == 141
  })
}

test "the memory is in MiB, and is 1 GiB by default" {
  expect settings_from(Options { files: [], lines: false, as_typed: false, memory: 3 }).memory
    == 3_145_728
  expect settings_from(Options { files: [], lines: false, as_typed: false }).memory == 1_073_741_824
}
