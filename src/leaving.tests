// Scenes in which a PUT ends while the store is failing.
import server/scenarios { close, set_disk_fault, wait, write_bytes }
import ./evening { at, say, with_entries }
import ./scenes { arrived, ask, put, send_bytes, sign_in }

with scenarios

test "a team that hangs up while writes fail gives up its place" {
  with_entries(begins: "16:59:50", () => {
    at("17:01:00")
    sign_in(["ann", "bob", "cat"])
    expect ["ann", "bob", "cat"].map(team => ask(team, "one")) == ["GO", "WAIT 1", "WAIT 2"]
    at("17:01:02")
    set_disk_fault(:full)
    close("bob")
    wait(500ms)
    set_disk_fault(:ok)

    at("17:01:10")
    expect send_bytes("ann", "one") == "OK"
    expect arrived("cat") == "GO"
    expect say("org", "PENDING").contains("bob open")
  })
}

test "a sender whose piece gets ERR down gives up its turn" {
  with_entries(begins: "16:59:50", () => {
    at("17:01:00")
    sign_in(["ann", "bob"])
    expect ["ann", "bob"].map(team => ask(team, "one")) == ["GO", "WAIT 1"]
    at("17:01:02")
    set_disk_fault(:full)
    reply = write_bytes("ann", "one", 6s)
    expect reply.bytes() == "ERR down\n" and reply.is_closed()
    at("17:01:08")
    set_disk_fault(:ok)

    at("17:01:13")
    expect arrived("bob") == "GO"
    expect say("org", "PENDING").contains("ann open")
    expect send_bytes("bob", "one") == "OK"
    sign_in(["ann-2"])
    expect put("ann-2", "one") == "OK"
  })
}
