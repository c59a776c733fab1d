// The catalog, and building a draft from it.
import server/scenarios
import ./steps { outcome, send, send_all, sign_in, with_server }

with scenarios

test "the catalog lists the solvents, and what each experiment needs and permits" {
  with_server(() => {
    sign_in("chemist", "ames")
    expect send("chemist", "SOLVENTS").starts_with("OK 6 lines\ncdcl3 chloroform-d\n")
    lines = send("chemist", "EXPERIMENTS").lines().map(line => "{line}")
    expect lines[0] == "OK 9 lines" and lines.size == 10
    expect lines[1] == "proton (1H spectrum) scans=1..4096 delay=100..60000"
    expect lines[7]
      == "noesy (1H-1H NOESY) after=proton scans=4..128/4 increments=64..1024/16 delay=500..10000 mixing=50..1500"
  })
}

test "a chemist builds a draft, and sees its length" {
  with_server(() => {
    sign_in("chemist", "ames")
    send_all("chemist", ["TUBE JK-12 CDCl3", "ADD fluorine", "add HSQC", "SET 3 scans 4", "DROP 1"])
    expect send("chemist", "DRAFT") == """
      OK 5 lines
      tube JK-12 cdcl3
      setup 0:06:00
      1 proton 0:01:30 scans=16 delay=1000
      2 hsqc 0:14:05 scans=4 increments=128 delay=1500
      total 0:22:00
      """
  })
}

test "a refused request is told why, and leaves the draft as it was" {
  with_server(() => {
    sign_in("chemist", "ames")
    expect outcome("chemist", "ADD proton") == "draft"
    send_all("chemist", ["TUBE a cdcl3", "ADD cosy"])
    draft = send("chemist", "DRAFT")
    for (request, word) in [
      ("", "unknown"),
      ("TUBE é cdcl3", "label"),
      ("TUBE a tea", "solvent"),
      ("ADD infrared", "experiment"),
      ("SET 3 scans 8", "number"),
      ("SET 1 colour 8", "parameter"),
      ("SET 1 mixing 100", "parameter"),
      ("SET 1 scans 0", "value"),
      ("SET 1 scans -1", "usage"),
      ("SET 1 scans 99999999999999999999", "usage"),
      ("DROP 1", "needed"),
    ] {
      expect outcome("chemist", request) == word
    }

    expect send("chemist", "DRAFT") == draft
  })
}
