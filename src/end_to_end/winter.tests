// The pups' meals, and the ways that a winter ends.
import server/scenarios
import ./terminal { lines_with, passes, play, six_good_nights }

with scenarios

test "an owl that never pounces loses" {
  played = play("owl --seed 1", passes(12))
  expect not played.contains("CAUGHT")
  expect played.ends_with("flies south.\nYou lose.\nTo play this winter again, use --seed 1.\n")
}

// One load of moss gets home on the first night, and then the lemmings only pass.
fn living_on_one_load(options: Str) -> Text {
  play("lemmings --seed 1 {options}", "dig d3 a3 a2; send a2, d1, e4 e5; go; {passes(22)}")
}

test "the rules, the headings, the store and the last line go by the meal" {
  played = living_on_one_load("--meal 4")
  expect played.contains("\nThe pups eat 4 food a night, from night 3.\n")
  expect lines_with(played, "Score: ")[0] == "Score: lemmings 4 of 70 food, owl 2 of 12 catches."
  expect lines_with(played, "══ Night")[2..] == [
    "══ Night 3 of 12 ══ The store holds 4, and the pups eat 4 tonight.",
    "══ Night 4 of 12 ══ The pups will go hungry unless 4 food gets home tonight!",
  ]
  expect lines_with(played, "Store: ")[2] == "Store: 4 delivered - 4 eaten = 0."
  expect played.ends_with(
    "open snow.\nYou lose.\nTo play this winter again, use --seed 1 --meal 4.\n"
  )
}

test "on the smallest meals, one load of moss lasts until the seventh night" {
  played = living_on_one_load("--meal 1")
  expect lines_with(played, "Store: ")[2..]
    == [3, 2, 1, 0, 0].map(left => "Store: 4 delivered - {4 - left} eaten = {left}.")
  expect played.contains("open snow.\nYou lose.")
}

test "a meal of 7 is the usual game" {
  played = living_on_one_load("--meal 7")
  expect played == living_on_one_load("") and played.count("Dawn") == 3
  expect played.contains("ever go short.\nThe pups eat 7 food a night, from night 3.\n\n")
  expect played.ends_with("open snow.\nYou lose.\nTo play this winter again, use --seed 1.\n")
}

test "a seed lays out the same field whatever the meal, and help repeats its rules" {
  usual = play("lemmings --seed 1", "")
  for meal in 1..=6 {
    played = play("lemmings --seed 1 --meal {meal}", "help")
    expect played.cut_text("> Where").0.cut_text("══").1
      == usual.cut_text("> Where").0.cut_text("══").1
    expect played.count("the thaw comes first, after night 12.\nThe pups eat {meal} food") == 2
  }
}

test "lemmings who feed the pups all winter, but stop short of 70, lose at the thaw" {
  meal = each(1, 6)
  played = play("lemmings --seed 291 --meal {meal}", "{six_good_nights}; {passes(20)}")
  expect played.count("Dawn") == 12 and not played.contains("Night 13")
  expect played.contains("Store: 67 delivered - {10 * meal} eaten")
  expect played.contains("""
    The thaw has come before enough food was gathered, and the tunnels melt away.
    You lose.
    To play this winter again, use --seed 291 --meal {meal}.
    """)
}
