// Writes a made-up brain as SWC files, for whole_brain.stet to read.
import cores
import io
import ../support/brain
import ../tree { Node }

const per_side = 1_000
const fragment_count = 5_000

fn save_each(folder: Path, count: Size, make: pure fn(Size) -> List<Node>) {
  io.make_folders(folder)
  _ = cores.map(List.filled_by(count, number => number), number => {
    io.save("{folder}/{number.zero_pad(4)}.swc", brain.swc_text(make(number)), durable: false)
  })
}

fn main() {
  save_each("tmp/brain/left", per_side, number => brain.left_neuron(number))
  save_each("tmp/brain/right", per_side, number => brain.right_neuron(number))
  save_each("tmp/brain/fragments", fragment_count, number => brain.fragment(number, per_side))
}
