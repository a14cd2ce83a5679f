// Keeps 500,000 messages of 280 characters, each of which starts with an emoji.
//
//     /usr/bin/time -v messages of_text|append|push
//
// It prints what a message reports, to compare with the peak memory of the process.
import narrow { String }

const words = "the quick brown fox jumps over "

fn message(way: Str) -> String {
  var string = String.of_text("🎉")
  match way {
    "of_text" => string = String.of_text("🎉" + words.repeat(9))
    "append" => for _ in 0..9 { string.append(String.of_text(words)) }
    "push" => for letter in words.repeat(9).bytes { string.push(letter) }
    else => panic("not a way to make a message")
  }

  string
}

fn main() {
  [way] = Env.args() else panic("give one way to make a message")
  messages = List.filled_by(500_000, _ => message("{way}"))
  Console.print("{messages.sum(each => each.memory().total_bytes()) / messages.size} bytes each")
}
