// Stores as older builds wrote them. Each block is given in hex, without the zeros at its end.
import codec
import io

const fast = [
  "01f1b9200000000000000006706167652032", "9414c7220000000000000006706167652033", "", "",
]

const slow = [
  "2fd733d50000000000000006706167652030",
  "ba324dd70000000000000006706167652031",
  "01f1b9200000000000000006706167652032",
  "9414c7220000000000000006706167652033",
  "739a263f0000000000000006706167652034",
  "68818e91",
]

const header = "e84f947400000000000000368215822ea11f3356b716b80908ea8335ab2bae3eb6823b002d2f1864"
  + "198813a103610ae4373541c03b000001832f3ebf9706ae050502"

const late_write = "badc5ae20000000000000009c2bd7003446c617465"

// This one is from before page files were tied to their journal. It has five pages in groups of
// two, and two slots. Page N holds "page N", and pages 2 and 3 are in the first slot.
//
// If it was killed, its journal also has a write of "late" to page 3, which the fast file lacks.
pub fn save(folder: Path, was_killed: Bool = false) {
  io.make_folders(folder)
  save_blocks("{folder}/fast.pages", fast)
  save_blocks("{folder}/slow.pages", slow)
  save_blocks("{folder}/journal", [header[..], late_write][..if was_killed { 2 } else { 1 }])
}

const stamped_fast = [
  "f6fd794c0000000000000ff4198e073f0000000000000006706167652030", "774330710000000000000ff4",
]

const stamped_slow = [
  "e127972e0000000000000ff4b4f37d3a00000000000000057374616c65",
  "ce11c8f60000000000000ff48c6b793d0000000000000006706167652031",
]

const stamped_header = "dda6a2ea000000000000005b8315822ea125d61f5c9c89659949feee857226dd6835ab2b"
  + "ae3eb6845922bf62eaa00cd01fab751eeea63ae10a1f4f416560be32978e4000e0823b002d2f1864198813a1"
  + "03610ae4373541c03b000000832f3ebf9706ae02020160"

// This one is from when both page files had the same stamp. It has two pages, and a slot for each.
// Page N holds "page N", and page 0 is in the first slot.
pub fn save_with_shared_stamp(folder: Path) {
  stamp = "8e9732be6065414f"
  io.make_folders(folder)
  save_blocks("{folder}/fast.pages", stamped_fast, stamp)
  save_blocks("{folder}/slow.pages", stamped_slow, stamp)
  save_blocks("{folder}/journal", [stamped_header[..]])
}

// A stamp comes after the zeros.
fn save_blocks(path: Path, blocks: [Str], stamp: Str = "") {
  hex = blocks.map(block => block.pad_end(2 * 4096 - stamp.size, '0') + stamp).join("")
  io.save(path, codec.from_hex(hex) else panic("the blocks above are hex"))
}
