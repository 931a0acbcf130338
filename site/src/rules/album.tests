import ./plan { Plan }
import ./plan_code
import ./samples { collect, nine_garden, nine_squares, perfect, pinwheel }

test "a garden goes in once, whichever way up it is" {
  var album = Album {}
  on_its_side = Plan.of(nine_squares().plots.map(plot => plot.transposed())) else panic("no plan")
  expect album.add(nine_garden())
  expect not album.add(perfect(on_its_side))
  expect not album.add(Classic.brooks.garden())
  expect album.gardens() == [nine_garden()]
}

test "a saved code that's garbled or refused isn't shown" {
  album = Album {
    codes: ["weeds", plan_code.write(pinwheel()), "A0011", plan_code.write(nine_squares())],
  }

  expect album.gardens() == [nine_garden()]
}

test "removing a garden leaves the others" {
  var album = Album {}
  for _ in 0..3 { collect(edit album, 10) }
  before = album.gardens()
  album.remove(before[1])
  expect album.gardens() == [before[0], before[2]]
}

// The first two are one garden, upright and on its side.
type Pick = nine | nine_turned | ten | other_ten | classic
type Change = add(Pick) | remove(Pick) | put_back(Pick) | pack(Pick)
type Changes = List<Change> where it.size <= 12

table code_of(pick: Pick) -> Str {
  :nine        => "A0022B2051C2143D4154E0215F1223G1335H3344I3455"
  :nine_turned => "A0022B0215C1234D1445E2051F2132G3153H3344I4355"
  :ten         => "A0013B1042C4061D4154E5165F1233G3244H0325I2334J2455"
  :other_ten   => "A0013B1042C4061D4152E5164F1233G3254H0325I2334J2465"
  :classic     => Classic.brooks.code
}

fn picked(pick: Pick) -> Perfect { Perfect.read(code_of(pick)) else panic("it wasn't approved") }

fn upright(pick: Pick) -> Pick {
  if pick == :nine_turned { :nine } else { pick }
}

test "the album agrees with a plain list" (changes: Changes) {
  var album = Album {}, kept = List<Pick>(), packed = List<Pick>()
  for change in changes {
    match change {
      :add(pick) => {
        is_new = pick != :classic and kept.all(other => upright(other) != upright(pick))
        expect album.add(picked(pick)) == is_new
        if is_new { kept.push(pick) }
      }
      :remove(pick) => {
        album.remove(picked(pick))
        kept.retain(other => other != pick)
      }
      // A classic can't be removed, so it's never put back.
      :put_back(:classic) => {}
      :put_back(pick) => {
        twin = kept.find_where(other => upright(other) == upright(pick))
        expect album.put_back(picked(pick)) == (twin is not none and not kept.has(pick))
        if twin is some(at) { kept[at] = pick } else { kept.push(pick) }
      }
      :pack(pick) => {
        album.mark_packed(picked(pick))
        packed.push(upright(pick))
      }
    }

    expect album.gardens() == kept.map(picked)
  }

  for pick in Pick.all {
    expect album.has_packed(picked(pick)) == packed.has(upright(pick))
  }
}
