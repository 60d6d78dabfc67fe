// Session files as each release wrote them. They all have to go on being read.
import codec

fn from_hex(hex: Str) -> List<u8> { codec.from_hex(hex) else panic("that's hex") }

// These three have the same session, on the scenes' `four_rows` after `refine --depth 250`.
pub const bare_file = from_hex(
  "85a54bd569f3864ed85fe1183c83f461c5b5f7fe00041b555fe2244200faa402d32dc0abc148b882d02520842d05839f"
    + "60f461c5b5000004c148b882d02520840707839f60f461c5b5010002c0f3b4839f60f461c5b5010201c148b882d0"
    + "2520840707839f60f461c5b5010301a1023350f8bb829f60c1ba01e0828449c0ab00839f60f461c5b5010202"
)

pub const checksummed_file = from_hex(
  "62756f792073657373696f6e0a4c80d2e585a54bd569f3864ed85fe1183c83f461c5b5f7fe00041b555fe2244200faa4"
    + "02d32dc0abc148b882d02520842d05839f60f461c5b5000004c148b882d02520840707839f60f461c5b5010002c0"
    + "f3b4839f60f461c5b5010201c148b882d02520840707839f60f461c5b5010301a1023350f8bb84af163a5e9f60c1"
    + "bae00001e0828449c0ab00839f60f461c5b5010202"
)

pub const journal_file = from_hex(
  "62756f792073657373696f6e20320a4d85a54bd569f3864ed85fe1183c83f461c5b5f7fe00041b555fe2244200faa202"
    + "d32dc0abc148b882d02520842d05839f60f461c5b5000004c1d7b382d02520840707839f60f461c5b50100046000"
    + "00002719e0660504070000020000a8bbe533"
)

// A checksummed file from before there were windows or tolerances. It was saved after
// `refine --depth 0 --threshold 0`.
pub const file_before_windows = from_hex(
  "62756f792073657373696f6e0a506fff5985a54bd569f3864ed85fe119100e83f461c5b5f7fe1b80cb1c6a081b7b7bee"
    + "bf420064a502d32dc0abc1d7b382d02520840507839f60f461c5b5010008c148b882d02520842926839f60f461c5"
    + "b5000004c148b882d02520841828185a839f60f461c5b5000402c148b882d02520841414839f60f461c5b5000601"
    + "c148b882d02520842222839f60f461c5b5000701a1023350f8bb829f60c1ba0000828449c0ab17839f60f461c5b5"
    + "000602"
)
