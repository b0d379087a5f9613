// These tests run the real main on a simulated machine.
import server/scenarios { CommandResult, run_command }

const example: Str = embed "../../examples/orbit-raise.json"

fn with_tool(scene: fn()) {
  scenarios.run(main, autostart: false, files: [("request.json", example)], scene)
}

test "the example is reported from a file or from standard input" with scenarios {
  expected = """
    contact  customer  airtime    fee  credit  outcome
    B1       polar       60.00   0.00    0.00  free shift to 2027-01-08T10:00:25Z on north
    B2       polar        0.00   0.00    0.00  refused: no room within tolerance
    B3       polar       60.00  15.00    0.00  paid move to 2027-01-08T13:11:15Z on north
    B4       polar        0.00  18.00    0.00  canceled: no revised pass
    C1       campus      24.00   0.00    0.00  reassigned to south by B1
    C2       campus       0.00   0.00   12.00  displaced by B3

    unpaired pass  start                 end
    P5             2027-01-08T16:22:05Z  2027-01-08T16:30:05Z

    customer  month    minimum  scheduled     paid  waived  shortfall   fees  credits
    polar     2027-01  600m00s     20m00s  153m00s  10m00s    417m00s  33.00     0.00
    weather   2027-01    0m00s     24m00s    0m00s   0m00s      0m00s   0.00     0.00
    campus    2027-01   60m00s      8m00s    0m00s   8m00s     44m00s   0.00    12.00

    """
  with_tool(() => {
    expect run_command("request.json") == CommandResult { stdout: expected }
    expect run_command("", input: example) == CommandResult { stdout: expected }
  })
}

test "--json has the outcomes, the statements and the new schedule" with scenarios {
  with_tool(() => {
    output = run_command("request.json --json").stdout
    result = json.parse(output)
    expect result.at("lines").item(5).at("change").at("outcome").json()
      == `{"kind":"displaced","by":"B3"}`
    expect result.at("lines").item(5).at("charges").at("credit").json() == "12.00"
    expect result.at("statements").item(2).at("shortfall_seconds").int() == 2640

    south = result.at("schedule").at("timelines").item(1)
    expect south.at("contacts").item(0).at("id").text() == "C1"
    expect not output.contains("whole_time")
    expect not output.contains("settled_seconds")
  })
}

test "--json has a shortened contact's outcome and its whole time" {
  input = example.replace(`"priority"`, `"shortest_contact_seconds": 60, "priority"`)
  result = json.parse(answer(input, true))
  expect result.at("lines").item(1).at("change").at("outcome").json()
    == `{"kind":"shortened","antenna":"north","time":{"start":"2027-01-08T11:35:50Z","end":"2027-01-08T11:45:00Z"}}`
  expect result.at("lines").item(5).at("change").at("outcome").json()
    == `{"kind":"shortened","antenna":"north","time":{"start":"2027-01-08T13:23:15Z","end":"2027-01-08T13:31:00Z"},"by":"B3"}`

  north = result.at("schedule").at("timelines").item(0)
  expect north.at("contacts").item(1).at("whole_time").json()
    == `{"start":"2027-01-08T11:35:50Z","end":"2027-01-08T11:45:50Z"}`
}

test "--json has the settled seconds that a booking and a reservation were sent with" {
  input = example
    .replace(`"id": "B1"`, `"id": "B1", "settled_seconds": 7`)
    .replace(`"id": "C1"`, `"id": "C1", "settled_seconds": 8`)
  timelines = json.parse(answer(input, true)).at("schedule").at("timelines")
  expect timelines.item(0).at("contacts").item(0).at("settled_seconds").int() == 7
  expect timelines.item(1).at("contacts").item(0).at("settled_seconds").int() == 8
}

test "a least billed length only shows as airtime, in the table and in the JSON" {
  as_json = each(false, true)
  input = example.replace(`"priority"`, `"least_billed_seconds": 540, "priority"`)
  before = answer(example, as_json)
  expect before.count("24.00") == 1
  expect answer(input, as_json) == before.replace("24.00", "27.00")
}

table Mistake      | from: Str             | to: Str                             | message: Str {
  misspelled_term  | "change_fee"          | "chnage_fee"                        | `"contracts[0]": line 8: chnage_fee isn't allowed here. Did you mean change_fee?`
  negative_rate    | "6.00"                | "-6.00"                             | `"contracts[0].rate_per_minute": can't be negative`
  part_of_a_cent   | "6.00"                | "6.001"                             | `"contracts[0].rate_per_minute": must have at most 2 digits after the point`
  part_of_a_second | "10:00:25Z"           | "10:00:25.5Z"                       | `"revision.passes[0].time.start": must be a time in whole seconds, such as 2027-01-08T10:00:00Z`
  backward_pass    | "10:10:25Z"           | "09:10:25Z"                         | `"revision.passes[0].time": must end after it starts`
  double_booked    | "10:12:00Z"           | "10:11:59Z"                         | "B1 and C1 already overlap, counting their antenna's turnaround"
  no_shortest      | `"change_fee": 15.00` | `"shortest_contact_seconds": 0`     | `"contracts[0].shortest_contact_seconds": must be at least 1`
  negative_least   | `"change_fee": 15.00` | `"least_billed_seconds": -1`        | `"contracts[0].least_billed_seconds": must be 0 to 315569519999`
  negative_booking | `"id": "B1"`          | `"id": "B1", "settled_seconds": -1` | `"revision.bookings[0].settled_seconds": can't be negative`
  negative_reserve | `"id": "C1"`          | `"id": "C1", "settled_seconds": -1` | `"reservations[0].settled_seconds": can't be negative`
  huge_rate        | "6.00"                | "90000000000000000"                 | "an amount of money is too large"
}

test "a bad request exits with 1 and says why" with scenarios {
  mistake = each(Mistake.all)
  with_tool(() => {
    expect run_command("", input: example.replace(mistake.from, mistake.to))
      == CommandResult { exit_code: 1, stderr: "rebook: {mistake.message}\n" }
  })
}

test "a missing file or a wrong option exits with 2" with scenarios {
  with_tool(() => {
    expect run_command("x")
      == CommandResult { exit_code: 2, stderr: "rebook: \"x\": no such file or folder\n" }
    expect run_command("--jsno").exit_code == 2
  })
}

test "a damaged request is answered or refused, and never panics" (position: u16, new_byte: u8?) {
  var input = copy example.bytes
  index = Int(position) % input.size
  if new_byte is some(byte) { input[index] = byte } else { input.truncate(index) }
  _ = answer(input, each(false, true)) catch _ { "" }
}
