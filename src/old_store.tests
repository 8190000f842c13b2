// A store as it was written before page files were tied to their journal.
//
// It has five pages in groups of two, and two slots. Page N holds "page N", and pages 2 and 3 are
// in the first slot. Each block is given in hex, without the zeros at its end.
import codec
import io

const fast = [
  "01f1b9200000000000000006706167652032", "9414c7220000000000000006706167652033", "", "",
]

const slow = [
  "2fd733d50000000000000006706167652030",
  "ba324dd70000000000000006706167652031",
  "01f1b9200000000000000006706167652032",
  "9414c7220000000000000006706167652033",
  "739a263f0000000000000006706167652034",
  "68818e91",
]

const header = "e84f947400000000000000368215822ea11f3356b716b80908ea8335ab2bae3eb6823b002d2f1864"
  + "198813a103610ae4373541c03b000001832f3ebf9706ae050502"

const late_write = "badc5ae20000000000000009c2bd7003446c617465"

// If it was killed, its journal also has a write of "late" to page 3, which the fast file lacks.
pub fn save(folder: Path, was_killed: Bool = false) {
  io.make_folders(folder)
  save_blocks("{folder}/fast.pages", fast)
  save_blocks("{folder}/slow.pages", slow)
  save_blocks("{folder}/journal", [header[..], late_write][..if was_killed { 2 } else { 1 }])
}

fn save_blocks(path: Path, blocks: [Str]) {
  var contents = List<u8>()
  for block in blocks {
    contents.extend(codec.from_hex(block) else panic("the blocks above are hex"))
    contents.grow_to((contents.size / 4096 + 1) * 4096, 0)
  }

  io.save(path, contents)
}
