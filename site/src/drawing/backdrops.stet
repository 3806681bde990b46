// The scenery behind a group, which stretches to fit its photograph.
import ../rules/page { Home }
import ./color { ivory, rgb }
import ./marks { Mark, at, circle, line, oval, wash }

const sky = rgb(0xcfe3ea)

pub fn backdrop(home: Home, width: F64, height: F64) -> List<Mark> {
  match home {
    :house => parlor(width, height)
    :flat => attic(width, height)
    :cottage => harbor(width, height)
    :farm => hills(width, height)
  }
}

// Reunions are held under the lindens.
pub fn garden(width: F64, height: F64) -> List<Mark> {
  flags: [u32; 3] = [0xc8553d, 0xfaf5ea, 0xe0a93b]
  [wash(below(0.0, width, height), sky)]
    + repeated(
      width,
      130.0,
      i => wash(circle(0.0, 120.0 + F64(i * 7 % 3) * 24.0, 96.0), rgb(0xaac69a)),
    )
    + repeated(width, 95.0, i => wash(circle(30.0, 220.0 + F64(i % 2) * 22.0, 78.0), rgb(0x86ab7c)))
    + [wash(below(260.0, width, height), rgb(0x729862))]
    + repeated(width, 34.0, i => wash("M 3 6 H 31 L 17 32 Z", rgb(flags[i % 3])))
    + [line("M 0 6 L {at((width, 6.0))}", width: 1.0)]
}

fn parlor(width: F64, height: F64) -> List<Mark> {
  curtain = wash("M 0 0 H 70 Q 62 130 16 190 Q 40 300 36 700 H 0 Z", rgb(0x96504a))
  [wash(below(0.0, width, height), rgb(0xdccba4))]
    + repeated(width, 36.0, _ => wash("M 0 0 h 14 V 700 h -14 Z", rgb(0xcfbb90)))
    + [
      wash(below(230.0, width, height), rgb(0x9a7a56)),
      curtain,
      curtain.mirrored().placed(width, 0.0),
    ]
}

fn attic(width: F64, height: F64) -> List<Mark> {
  beam = rgb(0x86644a)
  eaves = [
    wash("M 0 0 H 110 L 0 170 Z", rgb(0xb7a48e)),
    line("M 114 -6 L -4 176", width: 12.0, stroke: beam),
  ]
  window = [
    wash(circle(0.0, 0.0, 30.0), sky),
    line("{circle(0.0, 0.0, 30.0)} M -30 0 H 30 M 0 -30 V 30", width: 4.0, stroke: beam),
  ]
  [wash(below(0.0, width, height), rgb(0xe0d2c0))]
    + eaves
    + eaves.map(it => it.mirrored().placed(width, 0.0))
    + window.map(it => it.placed(width / 2.0, 44.0))
}

fn harbor(width: F64, height: F64) -> List<Mark> {
  [wash(below(0.0, width, height), sky), wash(below(150.0, width, height), rgb(0x7fa9bd))]
    + repeated(
      width,
      44.0,
      i => line("M 0 {170 + i * 2 % 3 * 22} q 6 -6 12 0 q 6 -6 12 0", stroke: ivory),
    )
    + [
      wash("M 20 152 L 26 66 H 40 L 46 152 Z", ivory),
      wash("M 23 66 L 33 48 L 43 66 Z M 24 96 H 42 L 43 114 H 23 Z", rgb(0xb8503f)),
      wash("M -30 140 V 100 L -8 140 Z M -33 140 V 112 L -47 140 Z", ivory).placed(width, 0.0),
      wash("M -50 143 H -8 L -16 153 H -44 Z", rgb(0x5c4436)).placed(width, 0.0),
    ]
}

fn hills(width: F64, height: F64) -> List<Mark> {
  [
    wash(below(0.0, width, height), sky),
    wash(circle(width - 42.0, 44.0, 22.0), rgb(0xfff3c4)),
    wash(oval(width * 0.1, 220.0, width * 0.6, 120.0), rgb(0xa9c48a)),
    wash(oval(width * 0.9, 250.0, width * 0.7, 110.0), rgb(0xd6c27c)),
    wash(below(220.0, width, height), rgb(0x86a868)),
  ]
    + repeated(
      width,
      40.0,
      _ => line("M 14 200 V 250 M 0 212 H 40 M 0 232 H 40", width: 5.0, stroke: ivory),
    )
}

// The whole frame from `top` downward.
fn below(top: F64, width: F64, height: F64) -> Text {
  "M {at((0.0, top))} L {at((width, top))} L {at((width, height))} L {at((0.0, height))} Z"
}

fn repeated(width: F64, spacing: F64, motif: fn(Int) -> Mark) -> List<Mark> {
  count = (width / spacing).to_int() else panic("a photograph's width is finite")
  List.filled_by(count + 2, i => motif(i).placed(F64(i) * spacing, 0.0))
}
