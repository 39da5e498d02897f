// What the spec says is printed for a log. Only claims use this, and it has to stay apart from the
// code that it judges.
import ./block { GradedPipe }
import ./checker { Report }
import ./written_rating { rating_words }

pub spec fn listing(report: Report) -> [u8] {
  match report {
    :graded(pipes) => pipes.flat_map(pipe => lines_for(pipe))
    :rejected(errors) =>
      errors.flat_map(error => "{error.at.line}:{error.at.column}: {error.problem.word}\n".bytes)
  }
}

pub spec fn lines_for(pipe: GradedPipe) -> [u8] {
  ending = if pipe.is_abandoned { " abandoned\n".bytes } else { "\n".bytes }
  "{pipe.id} total={pipe.total} grade={pipe.grade}".bytes
    + ending
    + pipe.ratings.flat_map(rating => pipe.id.bytes + [' '] + rating_words(rating) + ending)
}
