// Real keyboards, described without any of the code's tables or arithmetic.
import ./layout { Layout, Letter }

// What's printed on the thirty main keys, a row at a time. A dash stands for any key that isn't a
// letter.
pub table legends(layout: Layout) -> [Str; 3] {
  :qwerty  => ["qwertyuiop", "asdfghjkl-", "zxcvbnm---"]
  :qwertz  => ["qwertzuiop", "asdfghjkl-", "yxcvbnm---"]
  :azerty  => ["azertyuiop", "qsdfghjklm", "wxcvbn----"]
  :dvorak  => ["---pyfgcrl", "aoeuidhtns", "-qjkxbmwvz"]
  :colemak => ["qwfpgjluy-", "arstdhneio", "zxcvbkm---"]
}

// The same keys by their names on a US keyboard, and the keys that touch each of them.
const names = "qwertyuiopasdfghjkl;zxcvbnm,./"
const touching_names = """
  wa qeas wrsd etdf ryfg tugh yihj uojk ipkl ol;
  qwsz weadzx ersfxc rtdgcv tyfhvb yugjbn uihknm iojlm, opk;,. pl./
  asx sdzc dfxv fgcb ghvn hjbm jkn, klm. l;,/ ;.
  """

// Returns the letters whose keys touch this one's, from A to Z.
pub fn touching(layout: Layout, letter: Letter) -> List<Letter> {
  printed = legends(layout).join("")
  at = printed.bytes.find(letter) else panic("no key has that letter")
  around = touching_names.words().list()[at].bytes
  letters = around.filter_map(name => Letter.of(printed[try names.bytes.find(name)]))
  letters.sorted()
}
