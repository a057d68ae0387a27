import ./examples { small_holes, surveyed_holes }

expect differences(:read(small_holes()), :read(small_holes())) == []
expect differences(:refused(:cut_short), :refused(:cut_short)) == []

expect differences(:refused(:not_a_log), :read([])) == [
  "log: old reader: this isn't a drilling log; new reader: 0 holes, 0 rock intervals and 0 samples",
]

test "each record that differs is listed" {
  var changed = small_holes()
  changed[0].dip = 0
  changed[0].rocks.clear()
  changed[0].samples[0].copper = 0
  expect differences(:read(changed), :read(small_holes())) == [
    "log: old reader: 1 hole, 0 rock intervals and 1 sample; new reader: 1 hole, 1 rock interval and 1 sample",
    "hole 1: old reader: A1,-0.002,0.00,197.121; new reader: A1,-0.002,-90.00,197.121",
    "hole 1, rock 1: old reader: nothing; new reader: A1,0.001,0.512,AND",
    "hole 1, sample 1: old reader: A1,0.005,65.536,0,10,258; new reader: A1,0.005,65.536,-3,10,258",
  ]
}

test "a difference after records that agree is listed, and so is a record that the new reader missed" {
  var in_c = small_holes(), in_stet = small_holes()
  sample = in_c[0].samples[0]
  in_c[0].samples = [sample, sample, sample]
  in_stet[0].samples = [sample, raw.Sample { ..sample, round: 1 }]
  expect differences(:read(in_c), :read(in_stet))[1..] == [
    "hole 1, sample 2: old reader: A1,0.005,65.536,-3,10,258; new reader: A1,0.005,65.536,-3,10,1",
    "hole 1, sample 3: old reader: A1,0.005,65.536,-3,10,258; new reader: nothing",
  ]
}

test "names that differ only in bytes that can't be printed are listed differently" {
  var in_c = small_holes(), in_stet = small_holes()
  (in_c[0].name, in_stet[0].name) = (['A', 1], ['A', 2])
  (in_c[0].rocks[0].name, in_stet[0].rocks[0].name) = ([0xc4, '1'], [0xd6, '1'])
  expect differences(:read(in_c), :read(in_stet))[1..] == [
    `hole 1: old reader: A\x01,-0.002,-90.00,197.121; new reader: A\x02,-0.002,-90.00,197.121`,
    `hole 1, rock 1: old reader: A\x01,0.001,0.512,\xC41; new reader: A\x01,0.001,0.512,\xD61`,
  ]
}

test "each survey that differs is listed, and its hole isn't" {
  var changed = surveyed_holes()
  changed[0].surveys = [raw.Survey { depth: 0x030201, dip: -3 }]
  expect differences(:read(changed), :read(surveyed_holes())) == [
    "log: old reader: 2 holes, 1 rock interval, 1 sample and 1 survey; new reader: 2 holes, 1 rock interval, 1 sample and 2 surveys",
    "hole 1, survey 1: old reader: A1,197.121,-0.03; new reader: A1,197.121,-0.02",
    "hole 1, survey 2: old reader: nothing; new reader: A1,0.007,-90.00",
  ]
}
