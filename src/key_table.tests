import ./samples { Sample, hopping, posing, rig_with }

fn posed_rig() -> Rig {
  keys = hopping.keys + [posing("tail", 12, [-0.1234567890123, 1e-7])]
  Sample { ..hopping, tail: `"length": 20, "bends": [0, 0]`, keys }.rig()
}

const posed_table = """
  part,frame,source,x,y,angle,bend1,bend2
  body,0,artist,0,0,0,,
  body,12,artist,0,-60,0,,
  body,24,artist,0,0,0,,
  tail,12,artist,,,,-0.1234567890123,0.0000001

  """

expect write(posed_rig()) == posed_table

test "a name with a comma is quoted" {
  rig = rig_with(`
    "bones": [{"name": "back, upper"}], "keys": [{"frame": 12, "bones": {"back, upper": {}}}]
    `)
  expect write(rig).contains(`"back, upper",12,`)
}

expect read(posed_rig(), posed_table).rig == posed_rig()

test "any number reads back exactly" (value: Number) {
  drawn = Sample { ..hopping, tail: none }.rig()
  var rig = copy drawn
  rig.bones[0].track.add(Key { frame: 5, pose: [value, value / 3.0, 0.0], source: :artist })
  expect read(drawn, write(rig)).rig == rig
}

test "a table that's been through a spreadsheet still reads" {
  saved =
    "\u{feff}" + posed_table.replace("0.0000001", "1E-07").replace("\n", "\r\n") + ",,,,,,,\r\n"
  expect read(posed_rig(), saved).rig == posed_rig()
}

test "deleting a row deletes the key" {
  edited = posed_table.replace("body,12,artist,0,-60,0,,\n", "")
  expect read(posed_rig(), edited).rig.bones[0].track.pose_at(12) == [0.0, 0.0, 0.0]
}

test "a bad edit is refused with its line" {
  (from, to, line, reason) = each(
    ("x,y", "y,x", 1, "expected the columns part,frame,source,x,y,angle,bend1,bend2"),
    ("tail,", "tale,", 5, "the scene has no part named tale"),
    ("body,12", "body,1.5", 3, "frame must be a whole number"),
    ("body,12", "body,25", 3, "the frame is outside the loop"),
    ("body,12,artist", "body,12,me", 3, "source must be artist or generated"),
    ("-60", "NaN", 3, "y must be a number from -1000000 to 1000000"),
    ("-60,0,,", "-60,0,5,", 3, "body has no bend1"),
    ("0,-60,0,,", "0,,0,,", 3, "y must be a number from -1000000 to 1000000"),
    ("tail,12,artist,,,", "tail,12,artist,,,9", 5, "tail has no angle"),
    ("tail,12,artist", ",12,artist", 5, "the scene has no part named "),
    ("body,24", "body,12", 4, "there are two different poses for this frame"),
    ("24,artist,0", "24,artist,1", 4, "the loop's last pose has to equal its first"),
  )
  expect read(posed_rig(), posed_table.replace(from, to)) fails BadRow { line, reason }
}
