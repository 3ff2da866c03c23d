// The options, the choice of a side and the last line. The game's own tests are in end_to_end/.
import server/scenarios
import ./end_to_end/terminal { lines_with, passes, play, run }

with scenarios

test "the player is asked for a side, and lemmings that never forage lose" {
  played = play("--seed 1", "fox; Lemmings; {passes(6)}")
  expect played.count("Which side") == 2 and played.count("Dawn") == 3
  expect played.contains("onto the open snow.\nYou lose.")
}

test "any answer but a side or quit just brings the question again" {
  expect play("--seed 5", "help; lemming; QUIT").lines() == [
    "UNDER THE OWL'S SNOW",
    "> Which side will you play? (lemmings or owl)",
    "> Which side will you play? (lemmings or owl)",
    "> Which side will you play? (lemmings or owl)",
    "You leave the tundra.",
    "To play this winter again, use --seed 5.",
  ]
}

test "the meal counts when the player is asked for a side" {
  played = play("--meal 5 --seed 80", "owl; pounce f2 g3; pounce g3 g5; quit")
  expect lines_with(played, "Store: ")[1] == "Store: 5 delivered - 0 eaten = 5."
  expect played.contains("3 of 12 ══ The store holds 5, and the pups eat 5 tonight.")
  expect played.ends_with("\nTo play this winter again, use --seed 80 --meal 5.\n")
}

test "the game stops when its input does" { expect play("", "").contains("You leave the tundra.") }

test "with no seed given, games differ, and the printed seed replays each" {
  games = List.filled_by(3, _ => play("lemmings", "pass; pass"))
  expect Set.of(games).size > 1
  for played in games {
    (_, some(seed)) = played.trim_suffix(".\n").cut_last(' ') else panic("the seed comes last")
    expect play("lemmings --seed {seed}", "pass; pass") == played
  }
}

test "with a meal but no seed, the last line replays the game" {
  played = play("owl --meal 2", passes(3))
  (_, some(options)) =
    played.trim_suffix(".\n").cut_text("again, use ") else panic("that comes last")
  expect options.ends_with(" --meal 2") and play("owl {options}", passes(3)) == played
}

test "a meal that isn't a whole number from 1 to 7 is refused" {
  for meal in ["0", "8", "2.5", "few", "-1", "99999999999999999999", ""] {
    result = run("--meal {meal}", "")
    expect result.exit_code == 2 and result.stdout == "" and result.stderr.contains("--meal")
  }
}

test "--help lists --meal" { expect play("--help", "").contains("\n  --meal N ") }
