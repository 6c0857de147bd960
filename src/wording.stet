// What staff say, in Japanese and in English.

import ./announce { Announcement, News }
import ./station { Station }
import ./visit { Train }

pub fn announcement(station: Station, trains: [Train], news: News) -> Announcement {
  (japanese, english) = predicates(station, news)
  Announcement {
    train: trains[0].id,
    news,
    japanese: trains.map(train => train.japanese_name).join("・") + japanese,
    english: trains.map(train => train.english_name).join(" and ") + english,
  }
}

// Returns what follows the names of the trains.
fn predicates(station: Station, news: News) -> (Text, Text) {
  match news {
    :platform_change(change) => {
      var japanese = "は、発車番線を{change.from}番線から{change.to}番線に変更いたします。"
      var english = " will now leave from platform {change.to}, not platform {change.from}."
      if station.walk(change.from, change.to).crosses_bridge {
        minutes = Int(change.walk_seconds).ceil_div(60)
        japanese += "跨線橋をお渡りください。段差のない経路では約{minutes}分かかります。"
        english += " Please cross the bridge."
        english += " The step-free route takes about {minutes.with_noun("minute", "minutes")}."
      }

      (japanese, english)
    }
    :delay(0) => ("は、定刻どおり発車する見込みです。", " will now leave on time.")
    :delay(minutes) => (
      "は、約{minutes}分遅れて発車する見込みです。",
      " will leave about {minutes.with_noun("minute", "minutes")} late.",
    )
    :suspended => ("は、発車の見込みが立っておりません。", " will not leave until further notice.")
    :cancelled => ("は、運休となります。", " will not run.")
  }
}
