// Makes the machine file for a route, or says why a machine can't sew it.
import ./design { Drawn }
import ./dst
import ./failure { Failure, failure_at }
import ./hoop { HoopSize }
import ./machine_route { MachineRoute }
import ./machine_rules
import ./shape { ShortestStitch }
import ./strokes { Stroke }

pub data MachineFile { summary: Text, bytes: List<u8> }

pub fn make_machine_file(
  route: [Stroke],
  drawing: [Drawn],
  size: HoopSize,
  shortest: ShortestStitch,
  file: Path,
) -> MachineFile {
  claim if succeeds {
    last MachineRoute.plan(given, _, _, least) returned sewn
      and given == route
      and least == shortest
      and dst.reads_back(result.bytes, sewn)
      and result.summary == sewn.summary()
      and (sewn.short_count > 0 or machine_route.are_spaced_between_locks(sewn.steps, shortest))
      and every step in sewn.steps {
        machine_rules.is_in_hoop(step.to, sewn.bounds.centre(), size)
      }
  }

  planned = MachineRoute.plan(route, size, dst.max_steps, shortest) catch refusal {
    fail match refusal {
      :too_small(outline) => {
        failure_at(
          drawing[outline].line,
          :bad_design,
          "this shape is too small for a machine to sew",
        )
      }
      :too_large(bounds) => Failure {
        trouble: :bad_design,
        message: "the design is {bounds.size_text()}, which doesn't fit a {size} hoop",
      }
      :too_many_steps => Failure {
        trouble: :bad_design,
        message: "the design needs more than the 9,999,999 records that a DST file can hold",
      }
    }
  }

  // A path with no name, such as "..", is a folder, so saving it will fail.
  MachineFile { summary: planned.summary(), bytes: dst.encode(planned, file.name()?.bytes else []) }
}
