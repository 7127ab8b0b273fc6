// Routes a design both ways, checks the answers, and makes the text of each output file.
import ./comparison { Comparison }
import ./design { Drawn }
import ./failure { Failure, Trouble, failure_at }
import ./old_router { OldRouter, StitchLength }
import ./outline { Outline }
import ./preview
import ./route { Route }
import ./route_rules
import ./sampling
import ./sampling_rules
import ./stitch_list
import ./strokes { Stroke }

// The three files that every run saves in its folder, in the order that it saves them.
pub table OutputFile | file_name: Str {
  stitch_list        | "stitches.csv"
  preview            | "preview.svg"
  comparison         | "comparison.txt"
}

pub data Output {
  route: List<Stroke>,
  stitch_list: Text,
  preview: Text,
  comparison: Text,
  summary: Text,
}

pub fn Output.contents(self, file: OutputFile) -> Str {
  match file {
    :stitch_list => @stitch_list
    :preview => @preview
    :comparison => @comparison
  }
}

pub fn route_design(drawing: [Drawn], stitch_length: StitchLength) -> Output {
  claim if succeeds {
    sampling.sample returned _ and Route.plan returned _ and Comparison.of returned _
  }

  // The stitch list is that of a Route, whose stitches follow the drawing.
  claim if succeeds {
    last strokes.of_new(checked) returned listed
      and result.stitch_list == stitch_list.listing(listed, drawing)
      and result.route == listed
      and strokes.pass_on(listed, checked)
      and sampling_rules.follow_the_drawing(checked.segments, drawing.map(drawn => drawn.outline))
      and route_rules.has_no_long_stitch(checked.moves, stitch_length)
  }

  // Its lengths agree with the old route for the same drawing.
  claim before OldRouter.route(given, length) {
    given == drawing.map(drawn => drawn.outline) and length == stitch_length
  }

  claim before strokes.of_old(old_moves) {
    last OldRouter.route returned answer and answer == old_moves
  }

  claim if succeeds {
    last strokes.of_new(checked) returned listed
      and last strokes.of_old returned old_strokes
      and comparison.agree(old_strokes, listed, checked.count_splits(drawing.size))
  }

  outlines = drawing.map(drawn => drawn.outline)
  segments = sampling.sample(outlines, stitch_length) catch e {
    trouble: Trouble = if e.fault is :too_small { :bad_design } else { :failed_check }
    fail failure_at(drawing[e.outline].line, trouble, e.fault.message)
  }

  old_route = route_the_old_way(outlines, stitch_length)
  planned = Route.plan(segments)
  proof route_rules.short_segments_make_short_stitches(
    planned.moves, planned.segments, stitch_length,
  )
  new_route = strokes.of_new(planned)
  compared = Comparison.of(old_route, new_route, planned.count_splits(outlines.size)) catch e {
    message = "the old and new routes put different lengths of thread on this outline"
    fail failure_at(drawing[e.outline].line, :failed_check, message)
  }

  Output {
    summary: compared.summary(),
    stitch_list: stitch_list.csv(new_route, drawing),
    preview: preview.svg(old_route, new_route),
    comparison: compared.report(drawing),
    route: new_route,
  }
}

fn route_the_old_way(outlines: [Outline], stitch_length: StitchLength) -> List<Stroke> {
  moves = OldRouter.route(outlines, stitch_length)
  if moves.any(move => move.outline >= outlines.size) {
    message = "the old route sews an outline that isn't in the design"
    fail Failure { trouble: :failed_check, message }
  }

  strokes.of_old(moves)
}
