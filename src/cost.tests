import ./samples { complaint, ridge_json, ridge_json_keeping }

test "only a stretch is refused for a stack over 10,000 wavelengths tall" {
  tall = ridge_json.replace("220", "9000").replace("1.05", "752.7")
  expect complaint(ridge_json, tall) == "accepted"

  stretched =
    tall.replace(`"distance_m": 1550, "height_m": 12`, `"stretch": [[1200, 10], [2000, 10]]`)
  expect complaint(ridge_json, stretched.replace("752.7", "752.6")) == "accepted"
  expect complaint(ridge_json, stretched)
    == "neighborhoods[1].stretch: can't be checked for a stack over 10000 wavelengths tall"
      + ` (in the stretch "Old Town")`
}

const too_costly: Str = "channel.width_mhz: is too costly to check with these cables, dividers and spacing, whose delays span over 1000 cycles of it"

test "a site is refused if its delays span over 1,000 cycles of the channel's width" {
  // The example's own delays are about 54 ns, and 1,000 cycles of 6 MHz are 166,667.
  (piece, accepted, refused) = each(
    (`"delay_ns": 1.3`, `"delay_ns": 23800`, `"delay_ns": 23810`),
    (`"step_m": 0.01`, `"step_m": 2740`, `"step_m": 2750`),
  )
  expect complaint(piece, accepted) == "accepted"
  expect complaint(piece, refused) == too_costly
}

test "a site's delays count a kept cable and the stack's height, but no divider that's out of stock" {
  wide = ridge_json_keeping("[10000, null, null, null, null, null, null, null]")
  expect complaint(ridge_json, wide.replace(`"width_mhz": 6`, `"width_mhz": 26`)) == "accepted"
  expect complaint(ridge_json, wide.replace(`"width_mhz": 6`, `"width_mhz": 27`)) == too_costly

  tall = ridge_json.replace("220", "90000")
  expect complaint(ridge_json, tall.replace("1.05", "7100")) == "accepted"
  expect complaint(ridge_json, tall.replace("1.05", "7200")) == too_costly
  expect complaint(
    `"count": 2, "loss_db": 0.08, "delay_ns": 1.3`,
    `"count": 0, "delay_ns": 1000000`,
  ) == "accepted"
}
