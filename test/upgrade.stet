// Opens data from the last build that kept every review's map in memory. It has an approved
// reopening, a closure, and a reopening that only the field officer has signed, on samples that
// count until the end of 2036. replies.txt is what that build showed of them, but with today's
// markers in the pictures.
import exec
import io
import json
import web
import ./harness { Rows, enter, sign, start, stop }

const saved = embed "version-1/data/"
const replies: [u8] = embed "version-1/replies.txt"

data Page is json.Json { reviews: List<harness.Review> }

// The list of reviews, and then each one's details and picture.
fn read_reviews(reader: web.Client) -> List<u8> {
  var shown = concat([reader.get("/bays/cove/reviews").body, "\n"])
  for review in reader.get_json<Page>("/bays/cove/reviews").reviews {
    shown.extend(concat([reader.get("/bays/cove/reviews/{review.id}").body, "\n"]))
    shown.extend(concat([reader.get("/bays/cove/reviews/{review.id}/map.svg").body, "\n"]))
  }

  shown
}

fn main() {
  io.make_folders("data")
  for (name, bytes) in saved { io.save("data/{name}", bytes) }

  var server = start()
  head = enter("/login", "agency_head")
  if read_reviews(head) != replies { panic("the reviews have changed") }

  _ = exec.stop(server, :kill, 0s)
  server = start()
  if read_reviews(head) != replies { panic("the reviews have changed on the second start") }

  sign(head, "cove", head.get_json<harness.Review>("/bays/cove/proposal").id)
  if head.get_json<Rows>("/bays/cove/map").rows != ["...", "#.."] { panic("it should be open") }
  stop(server)
}
