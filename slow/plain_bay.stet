// With 512 MB, the largest grid keeps 10,000 reviews, and other water can still be closed.
import ../test/crowding { add_watched_bay, open_and_close, outlast_reviews }
import ../test/harness { square }

fn main() {
  outlast_reviews(
    "512M",
    rounds: 5_000,
    kept: 10_000,
    set_up: crew => add_watched_bay(crew, "big", square(256)),
    end_review: crew => open_and_close(crew, "big"),
  )
}
