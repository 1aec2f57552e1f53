// Opens data from the last build that kept every review's map in memory. It has an approved
// reopening, a closure, and a reopening that only the field officer has signed, on samples that
// count until the end of 2036. replies.txt is what that build showed of them, but with today's
// markers in the pictures.
import ./harness { Crew, kill, log_in_crew, sign, start, stop, unpack }

const saved = embed "version-1/data/"
const replies: [u8] = embed "version-1/replies.txt"

// The list of reviews, and then each one's details and picture.
fn read_reviews(crew: Crew) -> List<u8> {
  var shown = concat([crew.head.get("/bays/cove/reviews").body, "\n"])
  for review in crew.reviews("cove") {
    (details, picture) = crew.read_review("cove", review.id)
    shown.extend(concat([details, "\n", picture, "\n"]))
  }

  shown
}

fn main() {
  unpack(saved)
  var server = start()
  crew = log_in_crew()
  if read_reviews(crew) != replies { panic("the reviews have changed") }

  kill(server)
  server = start()
  if read_reviews(crew) != replies { panic("the reviews have changed on the second start") }

  sign(crew.head, "cove", crew.proposal("cove").id)
  if crew.rows("cove") != ["...", "#.."] { panic("it should be open") }
  stop(server)
}
