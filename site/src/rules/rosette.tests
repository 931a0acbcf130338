import ./classic { Classic }
import ./plan_code
import ./samples { collect, largest }

fn won(album: Album) -> List<Rosette> { rosettes_for(album, has_every_gold: false) }

test "each rosette is won when its task is done, and no sooner" {
  var album = Album {}
  expect won(album).is_empty()
  collect(edit album, 15)
  expect won(album) == [:peace]
  collect(edit album, 9)
  expect won(album) == [:peace, :thrift]
  collect(edit album, 9)
  expect won(album) == [:peace, :thrift, :pair]
  collect(edit album, 16)
  for _ in 0..5 { collect(edit album, 11) }
  expect won(album) == [:peace, :thrift, :pair, :crowd]
  collect(edit album, 12)
  expect won(album) == [:peace, :thrift, :pair, :crowd, :shelf]
  album.mark_packed(Classic.brooks.garden())
  expect won(album) == [:peace, :thrift, :pair, :crowd, :shelf, :packer]
  expect rosettes_for(album, has_every_gold: true) == Rosette.all
}

expect won(Album { codes: [plan_code.write(largest())] }) == [:peace, :crowd]
