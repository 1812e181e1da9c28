import server/scenarios { run_command }

test "the program greets you, and plays the week that you ask for" with scenarios {
  scenarios.run(main, autostart: false, () => {
    ran = run_command("--seed 3", input: "go door\nquit\nhelp\n")
    expect ran.exit_code == 0 and ran.stderr == ""
    expect ran.stdout.starts_with("WHO SAW ME BURY IT\n")
    expect ran.stdout.contains("This is week 3.\n")
    expect ran.stdout.contains("You spot the soup bone (2) by the gate.\n")
    expect not ran.stdout.contains("Commands")
  })
}

test "the reveal is printed once, however the week ends" with scenarios {
  input = each("", "quit\n", "rest\n".repeat(8))
  scenarios.run(main, autostart: false, () => {
    ran = run_command("--seed 3", input: input)
    expect ran.exit_code == 0 and ran.stdout.count("THE WEEK IS OVER") == 1
  })
}
