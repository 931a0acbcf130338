// The rosettes that are shown above the album.
import ./album { Album }
import ./hints { fewest_plots }

pub table Rosette | title: Str       | task: Str {
  peace           | "Peace at last"  | "Get a plan approved"
  thrift          | "Small holding"  | "Do it with only nine plots"
  pair            | "The pair"       | "Find both nine-plot gardens"
  crowd           | "Full house"     | "Please sixteen gardeners or more"
  shelf           | "Archivist"      | "Collect ten gardens"
  packer          | "Green fingers"  | "Finish a packing puzzle"
  master          | "Master planner" | "Win gold in all twelve commissions"
}

pub fn rosettes_for(album: Album, has_every_gold: Bool) -> List<Rosette> {
  gardens = album.gardens()
  smallest = gardens.count(garden => garden.plots() == fewest_plots)
  Rosette.all.filter(rosette => match rosette {
    :peace => gardens.size >= 1
    :thrift => smallest >= 1
    :pair => smallest >= 2
    :crowd => gardens.any(garden => garden.plots() >= 16)
    :shelf => gardens.size >= 10
    :packer => not album.packed.is_empty()
    :master => has_every_gold
  })
}
