// These tests run the real main on a simulated machine.
import server/scenarios { CommandResult, read_file, run_command }

fn with_tool(scene: fn()) {
  scenarios.run(main, autostart: false, files: [("taken", "")], scene)
}

test "saves the sheets at the paper's true size, and lists them" with scenarios {
  with_tool(() => {
    expect run_command("-o a4").stdout.replace(".svg\n", " ").replace("sheet-", "")
      == "1-front 1-back 2-front 2-back 3-front 3-back 4-front preview-shut preview-open "
    expect read_file("a4/sheet-4-front.svg")?.contains(`width="297mm" height="210mm"`) == true
    expect run_command("-o us --paper letter").exit_code == 0
    expect read_file("us/sheet-1-front.svg")?.contains(`width="279.4mm" height="215.9mm"`) == true
  })
}

test "says so if it can't save" with scenarios {
  with_tool(() => {
    result = run_command("-o taken")
    expect result.exit_code == 3 and result.stdout == "" and result.stderr.contains("taken")
  })
}
