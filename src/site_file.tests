import ./samples { complaint, ridge, ridge_json, ridge_json_keeping, ridge_keeping }

test "the example is read" {
  site = ridge()
  expect site.panel_count() == 8
  expect site.antenna.reach_m[1] == 4.15
  expect site.neighborhoods.map(place => site.target_for(place)) == [98.0, 98.0, 98.0, 98.0, 102.0]
}

test "numbers that make no physical sense are refused" {
  expect complaint("0.88", "88") == "cable.velocity_factor: must be 0.01 to 1"
  expect complaint("0.01", "0") == "cable.step_m: must be above 0 and at most 10000"
  expect complaint("2.9", "-2.9") == "cable.loss_db_per_100m: must be 0 to 300"
  expect complaint("[70, 30]", "[70, 0]") == "dividers[1].shares[1]: must be 0.000001 to 1000000"
  expect complaint("569", "5") == "channel: width_mhz must be less than center_mhz"
  expect complaint("220", "3") == "antenna: the lowest panel is underground"
}

test "a panel's pattern has to give every angle, in order" {
  message = "antenna.panel_pattern: must have angles that rise from 0 or -90 to 90"
  expect complaint("[0, 1]", "[1, 1]") == message
  expect complaint("[90, 0.03]", "[80, 0.03]") == message
  expect complaint("[10, 0.81]", "[5, 0.81]") == message
  expect complaint("[0, 1]", "[-90, 0], [0, 1]") == "accepted"
}

test "a divider has to divide, and to have a name of its own" {
  expect complaint("[70, 30]", "[70]") == "dividers[1].shares: must list at least two outputs"
  expect complaint("70/30", "even 2-way ") == "dividers: must have different names"
  expect complaint("70/30", " ") == "dividers[1].name: can't be blank"
}

test "a divider that leaves out its optional fields is one of a kind, with no loss or delay" {
  site = parse(ridge_json.replace(`, "count": 3, "loss_db": 0.05, "delay_ns": 0.9`, ""))
  expect site.dividers[0].count == 1
  expect site.dividers[0].loss_db == 0.0 and site.dividers[0].assumed_delay_ns() == 0.0
  expect site.dividers[0].delay_ns is none
}

test "a delay can't be null" {
  expect complaint(`"delay_ns": 1.3`, `"delay_ns": null`) == "dividers[2].delay_ns: is null"
}

test "a stack has at least two panels, and their reaches aren't rounded" {
  reaches = "[5.2, 4.15, 3.1, 2.05, 2.05, 3.1, 4.15, 5.2]"
  expect complaint(reaches, each("[]", "[5.2]")) == "antenna.reach_m: must list at least two panels"
  expect complaint(reaches, "[5.2, 4.150001]") == "accepted"
  expect complaint(reaches, "[5.2, 4.1500001]")
    == "antenna.reach_m[1]: must have at most 6 digits after the point"
}

const old_town = `"distance_m": 1550, "height_m": 12`

test "a stretch's distances may rise, fall or repeat, and it may be listed among points" {
  stretch = `"stretch": [[1500, 0], [1500, 70], [0.000001, -100000], [1000000, 100000]]`
  site = parse(ridge_json.replace(old_town, stretch))
  expect site.neighborhoods.map(one => one.is_stretch()) == [false, true, false, false, false]
  expect site.neighborhoods[1].places.map(place => (place.distance_m, place.height_m))
    == [(1500.0, 0.0), (1500.0, 70.0), (0.000001, -100_000.0), (1e6, 100_000.0)]
}

test "a malformed stretch is refused, by its position and its name" {
  pairs = each(
    "null",
    "5",
    "[]",
    "[[1200, 10]]",
    "[1200, 10]",
    "[[1200, 10], [2000]]",
    "[[1200, 10], [2000, 10, 5]]",
    `[[1200, 10], [2000, "10"]]`,
    "[[1200, 10], null]",
    "[[0, 10], [2000, 10]]",
    "[[1200, 10], [1000001, 10]]",
    "[[1200, 10], [1e999, 10]]",
    "[[1200, -100001], [2000, 10]]",
  )
  message = complaint(old_town, `"stretch": ` + pairs)
  expect message.starts_with("neighborhoods[1].stretch")
  expect message.ends_with(`(in the stretch "Old Town")`)
}

test "a stretch that's given with either of a point's fields is refused" {
  field =
    each(`"distance_m": 1550`, `"height_m": 12`, old_town, `"height_m": null`, `"distance_m": 0`)
  message = complaint(old_town, field + `, "stretch": ` + each("[[1200, 10], [2000, 10]]", "null"))
  expect message.starts_with("neighborhoods[1]") and message.ends_with(`stretch "Old Town")`)
}

test "a point needs both of its fields, but its target may be null" {
  expect complaint(old_town, `"height_m": 12`) == "neighborhoods[1].distance_m: is needed"
  expect complaint(old_town, `"distance_m": 1550`) == "neighborhoods[1].height_m: is needed"
  expect complaint(old_town, `"target_dbu": 90`) == "neighborhoods[1].distance_m: is needed"
  expect complaint("1550", "null") == "neighborhoods[1].distance_m: is null"
  expect parse(ridge_json.replace("102", "null")).neighborhoods[4].target_dbu is none
}

fn keep_complaint(keep_m: Str) -> Text { complaint(ridge_json, ridge_json_keeping(keep_m)) }

fn second_kept_complaint(entry: Str) -> Text {
  keep_complaint("[null, {entry}, null, null, null, null, null, 6]")
}

test "kept cables are read from the top down" {
  site = ridge_keeping("[5.2, null, 10000, null, null, null, null, 6.07]")
  expect List.filled_by(8, panel => site.kept_length(panel))
    == [5.2, none, 10_000, none, none, none, none, 6.07]
  expect site.keeps_a_cable()
}

test "no cable is kept without keep_m, or with only nulls" {
  nulls = "[null, null, null, null, null, null, null, null]"
  site = each(ridge(), ridge_keeping("null"), ridge_keeping(nulls))
  expect not site.keeps_a_cable() and site.kept_length(each(0..8)) is none
}

test "keep_m needs an entry for each panel" {
  count = each(0, 1, 7, 9)
  entries: List<Text> = List.filled(count, each("null", "6"))
  expect keep_complaint("[{entries.join(", ")}]")
    == "antenna.keep_m: must have an entry for each of the 8 panels, but has {count}"
}

test "a kept cable has to reach its panel, and be a whole number of steps" {
  expect second_kept_complaint("4.15") == "accepted"
  expect second_kept_complaint(each("4.14", "4.149999"))
    == "antenna.keep_m[1]: is shorter than the reach_m of panel 2"
  expect second_kept_complaint(each("4.155", "4.150001"))
    == "antenna.keep_m[1]: must be a whole number of cutting steps (cable.step_m)"
}

test "a kept cable's length is a number in the range of a reach" {
  entry = each("0", "-5", "10000.01", "1e999", "5.0000001", "true", `"keep"`, `""`, "[5]", `{}`)
  expect second_kept_complaint(entry).starts_with("antenna.keep_m[1]: ")
}

test "a reach or a kept cable's length is read exactly, even in quotes" {
  expect complaint("[5.2,", `["5.2",`) == "accepted"
  expect ridge_keeping(`["5.27", null, null, null, null, null, null, null]`).kept_length(0) == 5.27
}

test "keep_m is a list" {
  expect keep_complaint(each("5.2", "false", `"all"`, `{}`)).starts_with("antenna.keep_m: ")
}

test "a misspelled field isn't taken for a missing one" {
  expect complaint("delay_ns", "delay").starts_with("dividers[0].delay: ")
}

test "a damaged file is read or refused, without a panic" (position: u16, new_byte: u8?) {
  var input = copy ridge_json.bytes
  index = Int(position) % input.size
  if new_byte is some(byte) { input[index] = byte } else { input.truncate(index) }
  site = parse(input) catch _ { return }
  expect site.panel_count() >= 2
}
