// These tests run the real main on a simulated network, disk and clock.
import server/scenarios {
  count_files_containing, power_loss, set_disk_fault, start, udp_connect_to, write_bytes,
}

with scenarios

fn with_server(scenario: fn()) {
  scenarios.run(main, settings: ["--reports", "127.0.0.1:8090"], scenario)
}

// Returns the reply, which is empty if there wasn't one.
fn send(sender: Str, datagram: Str) -> Text {
  udp_connect_to(sender, 8090)
  write_bytes(sender, datagram, 5s).bytes().utf8_lossy().trim_end()
}

fn report(sender: Str, sequence: Int, fields: Str) -> Text {
  send(sender, "\{\"from\":\"{sender}\",\"seq\":{sequence},{fields}}")
}

const lamp_is_on = `"kind":"state","target":"lamp","state":"on"`

fn is_saved(text: Str) -> Bool { count_files_containing(text) > 0 }

test "an acknowledged report survives a power failure" {
  with_server(() => {
    expect report("lamp", 7, lamp_is_on) == "ok 7"
    power_loss()
    start([])
    expect is_saved("lamp")
  })
}

test "a report that can't be saved isn't acknowledged" {
  with_server(() => {
    set_disk_fault(:full)
    expect report("lamp", 1, lamp_is_on) == "retry 1"
    set_disk_fault(:ok)
    expect report("lamp", 1, lamp_is_on) == "ok 1"
    expect is_saved("lamp")
  })
}

test "a malformed report is told why, in no more bytes than it had" {
  with_server(() => {
    expect report("lamp", 1, `"kind":"state","target":"lamp"`) == `bad "state": is missing`
    expect send("lamp", `{"a"`) == "bad"
    expect send("lamp", "ok 1") == ""
    expect not is_saved("lamp")
  })
}
