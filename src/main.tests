import server/scenarios { run_command }

test "the program greets you, and plays the week that you ask for" with scenarios {
  scenarios.run(main, autostart: false, () => {
    ran = run_command("--seed 3", input: "go door\nquit\nhelp\n")
    expect ran.exit_code == 0 and ran.stderr == ""
    expect ran.stdout.starts_with("WHO SAW ME BURY IT\n")
    expect ran.stdout.contains("This is week 3.\n")
    expect ran.stdout.contains("You spot the soup bone (2) by the gate.\n")
    expect not ran.stdout.contains("Commands")
  })
}

test "the reveal is printed once, however the week ends" with scenarios {
  input = each("", "quit\n", "rest\n".repeat(8))
  scenarios.run(main, autostart: false, () => {
    ran = run_command("--seed 3", input: input)
    expect ran.exit_code == 0 and ran.stdout.count("THE WEEK IS OVER") == 1
  })
}

test "a day that ends by quit, or with the input, has no result" with scenarios {
  input = each("n\nn\nn\nquit\n", "n\nn\nn\n")
  scenarios.run(main, autostart: false, () => {
    ran = run_command("--seed 5", input: input)
    expect ran.stdout.contains("| Your score: 3 points\n") and not ran.stdout.contains("You end")
  })
}
