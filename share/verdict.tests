import ./figures { Amount }

fn target(direction: Direction, amount: Amount) -> Target {
  Target { measure: "Return", direction, figure: Figure(amount), unit: :percent }
}

test "reasoning is sound only with more than half of its raters" {
  expect tally([true]).is_sound()
  expect tally([true, false, true]).is_sound()
  expect not tally([true, false]).is_sound()
  expect not tally([false, true, true, false]).is_sound()
  expect not tally([false, true, false]).is_sound()
  expect not tally([]).is_sound()
}

test "meeting a target exactly is a success, and missing it by a hair isn't" {
  expect meets(target(:at_least, 8.1), Figure(8.1))
    and not meets(target(:at_least, 8.1), Figure(8.0999))
  expect meets(target(:at_most, 0.3), Figure(0.3))
    and not meets(target(:at_most, 0.3), Figure(0.3001))
  expect meets(target(:at_least, -5), Figure(-4)) and not meets(target(:at_least, -5), Figure(-6))
}

test "each mix of reasoning and result gets its own verdict" {
  (sound, weak, goal) = (tally([true]), tally([false]), target(:at_least, 8))
  expect judge(sound, goal, Figure(9)).label == "Sound and successful"
  expect judge(sound, goal, Figure(7)).label == "Sound but unlucky"
  expect judge(weak, goal, Figure(9)).label == "Weak but lucky"
  expect judge(weak, goal, Figure(7)).label == "Weak and failed"
}
