import ./samples { small_json, small_night, with_current_json, with_stars_json }

const paranal: [u8] = embed "../examples/paranal.json"

// Returns what's wrong with a night after one change to its text.
fn complaint(before: Str, after: Str, source: Str = small_json) -> Text {
  _ = parse(source.replace(before, after)) catch e { return "{e}" }
  "nothing"
}

test "the example is read" {
  tonight = parse(paranal)
  expect tonight.atmosphere.layers[2] == Layer { weight: 15.0, wind_m_s: 32.0, toward_deg: 85.0 }
  expect tonight.control.gains == usual_gains
}

test "what's left out has a default" {
  tonight = small_night()
  expect tonight.atmosphere.outer_scale_m == 25.0 and tonight.sensor.throughput == 0.3
  expect tonight.sensor.min_photons == 1.0
}

test "dead actuators are counted from 1, row by row, and may be repeated" {
  dead: List<Actuator> = [Actuator { row: 1, column: 2 }, Actuator { row: 1, column: 2 }]
  layout = MirrorLayout { actuators_across: 2, travel_um: 1.0, dead }
  expect layout.dead_map() == [false, true, false, false]
}

test "a mistake is refused, with its place" {
  expect complaint(`"dead"`, `"daed"`)
    == `"mirror": line 9: daed isn't allowed here. Did you mean dead?`
  expect complaint(`"dead": []`, `"dead": [{ "row": 2, "column": 2 }], "dead": []`)
    == `"mirror.dead": appears twice`
  expect complaint(`"dead": []`, `"dead": [{ "row": 1, "column": 6 }]`)
    == `"mirror": a dead actuator's row and column can be at most actuators_across`
  expect complaint(`"dead": []`, `"dead": [{ "row": 6, "column": 1 }]`)
    == `"mirror": a dead actuator's row and column can be at most actuators_across`
  expect complaint(`"dead": []`, `"dead": [{ "row": 1, "column": 0 }]`)
    == `"mirror.dead[0].column": must be 1 to 129`
  expect complaint(`"delay_frames": 2`, `"delay_frames": 0`)
    == `"loop.delay_frames": must be 1 to 100`
  expect complaint(`"delay_frames": 2`, `"delay_frames": 1.5`)
    == `"loop.delay_frames": must be a whole number`
  expect complaint(`"weight": 1`, `"weight": 0`)
    == `"atmosphere": needs a layer whose weight is above 0`
  expect complaint(`"wind_m_s": 10`, `"wind_m_s": -1`)
    == `"atmosphere.layers[0].wind_m_s": must be 0.0 to 500.0`
  expect complaint(`"weight": 1`, `"weight": 1, "height_m": -1`)
    == `"atmosphere.layers[0].height_m": must be 0.0 to 100000.0`
  expect complaint(`"weight": 1`, `"weight": 1, "height_m": 100000.5`)
    == `"atmosphere.layers[0].height_m": must be 0.0 to 100000.0`
  expect complaint(`"weight": 1`, `"weight": 1, "height_m": null`)
    == `"atmosphere.layers[0].height_m": is null`
  expect complaint(`"obstruction_m": 0.4`, `"obstruction_m": 2`)
    == `"telescope": obstruction_m can be at most 90% of diameter_m`
  expect complaint(`"read_noise_e": 1`, `"min_photons": -1`)
    == `"sensor.min_photons": must be 0.0 to 1000.0`
  expect complaint(`"read_noise_e": 1`, `"min_photons": 1000.5`)
    == `"sensor.min_photons": must be 0.0 to 1000.0`
  expect complaint("[200, 500]", "[]") == `"loop.speeds_hz": needs at least one speed`
  expect complaint("[0.2, 0.5]", "[0.2, 0]") == `"loop.gains[1]": must be 0.001 to 100.0`
  expect complaint("0.8", "1e999") == `"atmosphere.seeing_arcsec": is out of range`
}

// Returns the text of a night that has a star for each name, which is written as it is in JSON.
fn named(names: [Text]) -> Text {
  stars = names.map(name => {
    `{ "name": "` + name + `", "magnitude": 9, "offset_arcsec": 35, "toward_deg": 40 }`
  })

  with_stars_json("[{stars.join(", ")}]")
}

test "guide_stars are read in order, and their names are compared exactly" {
  names: List<Text> = ["a", "A", "A ", " ~", "x".repeat(40)]
  expect parse(named(names)).stars()
    == names.map(name => Star { name, magnitude: 9.0, offset_arcsec: 35.0, toward_deg: 40.0 })
}

test "there can be 1 to 20 stars" {
  count = each(0..=21)
  source = named(List.filled_by(count, i => "{i}"))
  expect complaint("35", "600", source)
    == if 1 <= count <= 20 { "nothing" } else { `"guide_stars": needs 1 to 20 stars` }
}

test "a name that's empty, too long or not printable ASCII is refused" {
  name = each("", "x".repeat(41), `a\n`, `\u001f`, `\u007f`, "α Cen")
  expect complaint(`"B"`, "\"{name}\"", named(["A", "B"]))
    == `"guide_stars[1].name": must be 1 to 40 printable ASCII characters`
}

test "a mistake in guide_stars is refused, and names the field" {
  source = named(["A", "B", "C"])
  expect complaint(`"C"`, `"A"`, source) == `"guide_stars": each star needs a name of its own`
  expect complaint("35", each("-1", "600.5"), source)
    == `"guide_stars[0].offset_arcsec": must be 0.0 to 600.0`
  expect complaint("40", "361", source) == `"guide_stars[0].toward_deg": must be -360.0 to 360.0`
  expect complaint("9", "31", source) == `"guide_stars[0].magnitude": must be -5.0 to 30.0`
  for field, written in Map.of_pairs([
    ("name", `"name": "A",`),
    ("magnitude", `"magnitude": 9,`),
    ("offset_arcsec", `"offset_arcsec": 35,`),
    ("toward_deg", `, "toward_deg": 40`),
  ]) {
    expect complaint(written, "", source) == "\"guide_stars[0].{field}\": is needed"
  }
}

test "with guide_stars, every layer needs a height, even one with no weight" {
  added = `60 }, { "weight": 0, "wind_m_s": 1, "toward_deg": 0 }`
  expect complaint("60 }", added, named(["A"]))
    == "with guide_stars, each of atmosphere.layers needs a height_m"
}

test "a night has guide_star or guide_stars, and not both" {
  lone = `"guide_star": { "magnitude": 11 },`
  message = "needs either guide_star or guide_stars, and not both"
  expect complaint(lone, "") == message
  expect complaint(`"sensor"`, lone + `"sensor"`, named(["A"])) == message
  expect complaint(lone, lone + `"guide_stars": null,`) == `"guide_stars": is null`
}

test "the current setting is optional, and its speed and gain needn't be listed" {
  expect small_night().control.current is none
  tonight = parse(with_current_json(`{ "speed_hz": 333, "gain": 100 }`))
  expect tonight.control.current == CurrentSetting { speed_hz: 333, gain: 100.0 }
  expect tonight.current_star() == 0
}

const running = `{ "speed_hz": 333, "gain": 0.25 }`

test "a mistake in the current setting is refused, and names it" {
  source = with_current_json(running)
  expect complaint("333", each("0", "100001"), source)
    == `"loop.current.speed_hz": must be 1 to 100000`
  expect complaint("333", "333.5", source) == `"loop.current.speed_hz": must be a whole number`
  expect complaint("0.25", each("0", "100.5"), source)
    == `"loop.current.gain": must be 0.001 to 100.0`
  expect complaint(`"speed_hz": 333,`, "", source) == `"loop.current.speed_hz": is needed`
  expect complaint(`, "gain": 0.25`, "", source) == `"loop.current.gain": is needed`
  expect complaint("0.25", `0.25, "stra": "A"`, source)
    == `"loop.current": line 10: stra isn't allowed here. Did you mean star?`
  expect complaint("0.25", `0.25, "star": null`, source) == `"loop.current.star": is null`
  expect complaint(running, "null", source) == `"loop.current": is null`
}

test "with guide_star, the current setting has no star, not even by the report's name for it" {
  expect complaint("0.25", `0.25, "star": "this star"`, with_current_json(running))
    == "with guide_star, loop.current can't have a star"
}

test "with guide_stars, the current setting's star is exactly a listed name" {
  names: List<Text> = ["a", "A ", "A", "B"]
  source = with_current_json(running, named(names))
  for at, name in names {
    expect parse(source.replace("0.25", "0.25, \"star\": \"{name}\"")).current_star() == at
  }

  expect complaint("0.25", "0.25" + each("", `, "star": "b"`, `, "star": "B "`), source)
    == "with guide_stars, loop.current needs a star that's exactly the name of one of them"
}
