// Runs a job as the pipeline would, but on one core and in memory.
import ./outputs { Output }
import ./pieces { Fault, Job, Place, Sizes }

// Returns the output, and the fault that ended it. The slack is filled with `filler`.
pub fn run<J: Job>(
  edit job: J,
  input: [u8],
  sizes: Sizes,
  filler: u8 = 0xff,
) -> (List<u8>, Fault?) {
  var output = Output(), offset: Size = 0, end: Size = 0, items = 0
  loop {
    seen = end - offset
    end = min(end + sizes.piece, input.size)
    place = Place { offset, size: end - offset, is_last: end == input.size }
    var bytes = concat([input[offset..end], List.filled(sizes.slack, filler)])
    offset += job.start(bytes, place, seen)
    loop {
      done = job.step(edit bytes, edit output) catch fault {
        item_number = items + fault.item_number
        return (
          copy output.bytes(),
          Fault { ..fault, item_number, offset: place.offset + fault.offset },
        )
      }

      items += done else continue
      break
    }

    if place.is_last { return (copy output.bytes(), none) }
  }
}
