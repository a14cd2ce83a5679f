// Makes up the documents that the editor's benchmark works on.
import random

// `words` has the commonest first. `extras` are the wider characters that turn up among them.
pub data Language {
  name: Str,
  words: Str,
  gap: Str = " ",
  extras: Str = "",
  characters_per_extra: Int = 0,
}

const english = """
  the of and to a in is that it was for on are as with his they at be this from I have or by one
  had not but what all were when we there can an your which their said if do will each about how up
  out them then she many some so these would other into has more her two like him see time could no
  make than first been its who now people my made over did down only way find use may water long
  little very after words called just where most know get through back much before go good new write
  """

const french = """
  de la le et les des en un du une que est pour qui dans à par plus pas au sur ne se ce il sont été
  avec son aux même où être très après déjà année première côté français général voilà père mère
  élève forêt hôtel île garçon leçon Noël cela faire tout comme mais nous vous elle bien sans peut
  temps monde jour homme femme chose vie main école étaient société derrière bientôt différent grâce
  """

const russian = """
  и в не на я быть он с что а по это она этот к но они мы как из у который то за свой весь год от
  так о для ты же все тот мочь вы человек такой его сказать только или ещё бы себя один уже до время
  если сам когда другой вот говорить наш мой знать стать при чтобы дело жизнь кто первый очень два
  день её новый рука даже во со раз где там под можно ну какой после их работа без самый потом надо
  """

const chinese = """
  的 ， 是 在 了 。 我们 不 有 和 人 这 中国 大 为 上 个 他 以 要 时候 来 用 生活 到 作 地方 于 出 就 分 对 成 会
  可以 主要 发展 年 动 同 工作 也 能 下 过 子 说 产 种 面 而 方 后 多 定 行 学习 法 所 民 得 经济 十 三 之 进 着
  等 部 度 家 电 力 里 如果 水 化 高 自己 二 理 起 小 物 现在 实 加 量 都 两 体 制 机 当 使 点 从 业 本 去 把
  """

pub const languages = [
  Language { name: "English", words: english },
  Language { name: "French", words: french },
  Language { name: "Quotes", words: english, extras: "“ ” ’", characters_per_extra: 65 },
  Language { name: "Chat", words: english, extras: "😀 🎉 👍 😂", characters_per_extra: 200 },
  Language { name: "Russian", words: russian },
  Language { name: "Chinese", words: chinese, gap: "" },
]

// Returns lines of 20 to 120 characters, with `size` characters in all.
pub fn Language.document(self, size: Int) -> Text {
  words = @words.words().map(word => "{word}{@gap}")
  sizes = words.map(word => word.char_count())
  extras = @extras.words().list()
  var rng = random.new(1), text = "", left = size
  while left > 0 {
    var room = min(rng.between(20, 120), left - 1)
    left -= room + 1
    while room > 0 {
      // Early words are chosen more often.
      choice = rng.below(rng.below(words.size) + 1)
      if not extras.is_empty() and rng.below(@characters_per_extra) < sizes[choice] {
        text.add(extras[rng.below(extras.size)])
        room -= 1
      }

      text.add(
        if sizes[choice] <= room { words[choice][..] } else { words[choice].first_chars(room) }
      )
      room -= min(sizes[choice], room)
    }

    text.push('\n')
  }

  text
}

// Returns five of the language's longer words, from common to rare.
pub fn Language.words_to_replace(self) -> List<Str> {
  long = @words.words().filter(word => word.size >= 4)
  List.filled_by(5, i => long[i * long.size / 5])
}
