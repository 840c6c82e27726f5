// Games and images whose tags are spelled out in hex. Their bytes pin the format, so they stay as
// they are, and the code under test never makes them.
import codec

fn from_hex(digits: Str) -> List<u8> { codec.from_hex(digits) else panic("it isn't hex") }

pub fn game_over() -> List<u8> { concat(["g".repeat(64), "GAME OVER", ".".repeat(183)]) }

// The program saved this image before it kept margins, so ann's first tag touches "GAME OVER".
pub fn with_ann_in_a_margin() -> List<u8> {
  header = "43415254010001000001000100000040000000000100002e9e770ff7"
  tags = "544147452e030100010002000200641bb3b804000000f17e2d07616e6e972beb7f6767"
    + "544147502e0301000000020003001d80bc55616e6ec25334cc010203"
  var patched = game_over()
  patched[4..6].copy_from([0x85, 0])
  patched[0x49..0x88].copy_from(from_hex(tags))
  concat([from_hex(header), patched])
}

// The record of dan's edit has been overwritten, and the third of its tags is missing.
pub fn with_dan_damaged() -> List<u8> {
  tags = "544147452e03010002000300040001111e6c10000000404c400264616e4f6b44176c6f7374"
    + "544147502e0301000000030004005539042c64616e6760012e30313631"
  concat(["g".repeat(16), "0008", "g".repeat(44), from_hex(tags), ".".repeat(126)])
}

// The tag of dan's edit is at 0x20, and that of its piece at 0x52.
pub fn with_dan_in_two_areas() -> List<u8> {
  tags = "544147452e0301000100020004003628495c100000007865603364616e7156661b6d766d69"
    + "2e".repeat(13)
    + "544147502e0301000000020004006c2e542a64616e7e4c146465747769"
  concat(["g".repeat(16), "warz", "g".repeat(12), from_hex(tags), ".".repeat(145)])
}

// ann and then bob hook 0xb..0xf, and something has changed the checksum before bob's copy.
pub fn with_bob_damaged() -> List<u8> {
  tags = "544147482e030100000001000900706a0f000b000000102d0010040000000000616e6e"
    + "29276009173a0a537471716a26"
    + "544147482e030100000001000900706a0f000b000000343f6808040001000000626f62"
    + "72705549583d63486675697326"
  concat(["g".repeat(11), "jvsy", "g".repeat(67), from_hex(tags), ".".repeat(78)])
}

// Two patched games have been merged. ann's edit of 0x10..0x14 overlaps bob's of 0x12..0x16.
pub fn with_clashing_edits() -> List<u8> {
  tags = "544147452e0301000000010004001b4e447e1000000002575b55616e6e610a0c7c696a6f72"
    + "544147452e0301000000010004007a1a0f25120000005924757c626f62596e62096f727770"
  concat(["g".repeat(16), "pfstlr", "g".repeat(42), from_hex(tags), ".".repeat(118)])
}
