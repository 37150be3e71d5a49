import server/scenarios { anonymous }
import ./scenes { with_server }

with scenarios

test "anyone can read the band plan, and find a frequency's channel" {
  with_server(() => {
    bands = anonymous().get("/bands")
    expect bands.text_at("2.band") == "2m" and bands.int_at("2.pairs.size") == 25
    expect anonymous().get("/bands/2m/outputs/146940").body
      == `{"channel":23,"output_khz":146940,"input_khz":146340}`
    expect anonymous().get("/bands/1.25m/outputs/223860").int_at("channel") == 1
    expect anonymous().get("/bands/2m/outputs/146941").status() == 404
    expect anonymous().get("/bands/3m/outputs/146940").status() == 404
  })
}
