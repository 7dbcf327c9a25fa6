expect plain_text(`{\n\r\t\"\/\\ \u00e9\u2717\uD83D\udd25`) == "\{\n\r\t\"/\\ é✗🔥"

test "escapes are read once, from left to right" {
  expect plain_text(`{\\t \\\t \\u0041 \u005ct \u005c\u005c`) == "\{\\t \\\t \\u0041 \\t \\\\"
}

test "half a pair, and any other backslash, stay as written" {
  kept = each(
    `\ud83d`,
    `\uDD25`,
    `\udd25\ud83d`,
    `\ud83d\udd2`,
    `\u12`,
    `\u+041`,
    `\u00g1`,
    `\u00é`,
    `\U0041`,
    `\b`,
    `\f`,
    `\'`,
    `\x1b[0m`,
    `\N`,
    `\é`,
  )
  (after, meant) = each(("", ""), (`\u0041`, "A"), (`\t`, "\t"), (`\ud83d\udd25`, "🔥"), (`\`, `\`))
  expect plain_text("\{{kept}{after}") == "\{{kept}{meant}"
}

test "in a line that isn't JSON, only a line ending straight before a double quote is read" {
  kept = `C:\temp\new.txt \u0041 \\ \/ a\r" a\t" a\n' a\n\" a\n " a\n`
  expect plain_text(kept) == kept
  expect plain_text("{kept}\\n\" {kept}\\r\\n\"") == "{kept} \" {kept} \""
}

test "escapes are read first, then line endings, and then color codes" {
  expect plain_text(`{"log":"msg=\"\u001b[1mup\\r\\n\"\n"}`) == "\{\"log\":\"msg=\"up \"\n\"}"
  expect plain_text("a\\n\x1b[0m\" b\x1b[0m\\n\"") == `a\n" b "`
}

test "an escape is read next to bytes that aren't UTF-8" {
  expect plain_text(concat(["\{", [0xc3], `\u00a9`, [0xa9], `\`, [0xff], `\t`])) == "\{�©�\\�\t"
}

test "a color code that's cut off is left out, and takes no field that follows it" {
  for code in ["\x1b[38;5;1", "\x1b[38:5:1"] { expect plain_text("up{code}") == "up" }
  expect plain_text("db\x1b[31:failed \x1b(0") == "db:failed \x1b(0"
}
