// What the saved picture says. The scripts in test/ measure what it draws.
import server/scenarios { run_command }
import ../main { saved, with_tool }

test "the picture compares the best order with each game alone" with scenarios {
  with_tool(() => {
    expect run_command("parity -t 2 -l 2").exit_code == 0
    expect saved("chance.svg").contains(
      each(
        ">A alone<",
        ">B alone<",
        ">Best order<",
        ">Best of 6 orders<",
        "expected</tspan> 1.0000",
      )
    )
  })
}

test "a description can't break the picture" with scenarios {
  with_tool(() => {
    scenarios.write_file("odd", "game A: <b> & \u{1}\nalways: stay")
    expect run_command("odd --out odd.svg").exit_code == 0
    expect saved("odd.svg").contains("&lt;b&gt; &amp; \u{fffd}")
  })
}

test "the seed alone decides the picture" with scenarios {
  with_tool(() => {
    for arguments in ["-s 5 -o first", "-s 5 -o again", "-s -6 -o other"] {
      expect run_command("-t 9 -l 2 {arguments}").exit_code == 0
    }

    expect saved("first") == saved("again")
    expect saved("first").replace("seed 5", "seed -6") != saved("other")
  })
}
