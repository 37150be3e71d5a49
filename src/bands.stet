// The routes that show the band plan, to anyone.
import error
import json { Json }
import server/db { Db }
import server/http { Anyone }
import server/verbs { Verbs }
import ./band_plan { Band, Pair }

pub fn add_routes(edit router: http.Router<Text>) {
  // So they can't give anything away.
  claim never uses Db

  router.read("GET /bands", list_bands)
  router.read("GET /bands/:band/outputs/:output_khz", find_output)
}

data BandView is Json { band: Band, step_khz: Int, offset_khz: Int, pairs: List<Pair> }

fn list_bands(_: Anyone) -> List<BandView> {
  Band.all.map(band => {
    BandView { band, step_khz: band.step_khz, offset_khz: band.offset_khz, pairs: band.pairs() }
  })
}

// People know a repeater by its frequency, and an application asks for a channel number.
fn find_output(_: Anyone, band: Band, output_khz: Int) -> Pair {
  channel = error.found(band.channel_at(output_khz))
  band.pair(channel) else panic("channel_at returns one of the band's channels")
}
