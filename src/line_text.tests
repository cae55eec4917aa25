test "a comment may hold anything, and changes nothing" (remark: Text) {
  line = each("", "fee: 5", `cost "POS 2" paid by agent`, "cost “cash”: 5", `cost "a" "b"`)
  comment = "#{each(" ", "#", "x", "₦", `"`)}{remark}"
  if comment.chars.any(is_unusual_break) { return }
  expect read("{line}{each("", "  ")}{comment}") == line
}
