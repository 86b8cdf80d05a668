// These tests run the real main with a file of boxes.
import server/scenarios { Peers }
import ./scripted { Scripted, expect_stop }

with scenarios
with Peers = Scripted()

const heading = "name,kind,address,switch,socket\n"

// ## Opening the file

const older_record = `{"at": "2027-01-08T09:00:00Z", `
  + `"switches": [{"id": "Core", "name": "Core", "is_online": true}], "cables": [], `
  + `"unlisted": [{"spots": [{"switch": "Core", "port": 4}], "text": "on Core socket 4"}], `
  + `"devices": [{"mac": "02:00:00:00:00:03", "name": "pc", "is_nameless": false, `
  + `"spots": [{"switch": "Core", "port": 4}], "text": "the unlisted switch on Core socket 4"}, `
  + `{"mac": "02:00:00:00:00:21", "is_nameless": true, `
  + `"spots": [{"switch": "Core", "port": 4}], "text": "the unlisted switch on Core socket 4"}], `
  + `"switch_macs": ["02:00:00:01:00:00"], "other_macs": ["02:00:00:01:00:01"]}`

test "a spreadsheet's file opens, beside an older record" {
  saved = "\u{feff}name,kind,address,switch,socket\r\n"
    + "\"Phone, front desk\",phone,02-00-00-00-00-21,,\r\n,,,,\r\n\r\n"
    + "Lobby AP,wifi,,Core,7\r\nRack hub,switch,,Core,7\r\n"
  files: [(Literal, Text)] = [("acme.csv", saved), ("last-visit.json", older_record)]
  expect_stop(files, "--boxes acme.csv", "CONTROLLER_URL")
}

test "a bad row stops the program, which names the file and the line" {
  (rows, line) = each(
    ("Lobby AP,wifi,,Core,7\nPrint hub,printer,,Core,2\n", 3),
    ("Lobby AP,wifi,02:00:00:00:00:2a,,\n\nBack AP,wifi,0200.0000.002A,,\n", 4),
    ("Front phone,phone,02:00:00:00:00:21,Desk,4\n", 2),
  )

  files: [(Literal, Text)] = [("acme.csv", heading + rows), ("last-visit.json", older_record)]
  expect_stop(files, "--boxes acme.csv --save always", "acme.csv, line {line}: ")
}

test "so does a file that's missing" { expect_stop([], "--boxes acme.csv", "acme.csv") }
