// These tests play the real program, on a simulated machine.
import server/scenarios { run_command }

fn with_game(scene: fn()) { scenarios.run(main, autostart: false, scene) }

fn transcript(arguments: Str, input: Str) -> Text {
  result = run_command(arguments, input: input)
  expect result.exit_code == 0 and result.stderr == ""
  result.stdout
}

test "an owl that never pounces loses" with scenarios {
  with_game(() => {
    played = transcript("--seed 1", "pass\n".repeat(12))
    expect not played.contains("CAUGHT")
    expect played.ends_with("flies south.\nYou lose.\nTo play this winter again, use --seed 1.\n")
  })
}

test "the owl's slips are explained, and cost no turn" with scenarios {
  with_game(() => {
    played =
      transcript("--seed 1", "hoot\n\ndig a1 a2\npounce e3\npounce a1 a2 a3\nmap\nhelp\nquit\n")
    for message in ["isn't a command", "only pounce or pass", "can't reach e3", "only 2 times"] {
      expect played.contains(message)
    }

    expect played.count("Under the snow") == 2 and played.count("You are the owl") == 2
    expect not played.contains("Dawn")
  })
}

test "the game stops when its input does" with scenarios {
  with_game(() => { expect transcript("", "").contains("You leave the tundra.") })
}
