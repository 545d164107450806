// Stories and snapshots for the tests of several modules.
import ./archive { Snapshot }
import ./feed { Item }

pub const metro = Item {
  id: "metro",
  link: "https://news.example/metro",
  headline: "افتتاح الخط الرابع لمترو الأنفاق",
  summary: "شهد وزير النقل تشغيل المرحلة الأولى التي تربط حدائق الأشجار بالفسطاط عبر 16 محطة جديدة",
  date: "1970-01-01T00:00Z",
}

pub const wheat = Item {
  id: "wheat",
  link: "https://news.example/wheat",
  headline: "بدء موسم حصاد القمح",
  summary: "تستقبل الصوامع محصول المزارعين وسط توقعات بزيادة الإنتاج",
  date: "1970-01-01T00:00Z",
}

// A story that shares no word with that of any other number.
pub fn story(number: Int) -> Item {
  Item {
    id: "id{number}",
    link: "https://news.example/{number}",
    headline: "head{number} line{number}",
    summary: "a b c d e f g h".words().map(word => "{word}{number}").join(" "),
    date: "1970-01-01T00:00Z",
  }
}

// Returns a snapshot for each list, fetched an hour apart and named for the hour.
pub fn hourly(feeds: [List<Item>]) -> List<Snapshot> {
  List.filled_by(feeds.size, hour => {
    Snapshot { name: "{hour}", fetched: Moment.epoch() + 1h * hour, items: feeds[hour] }
  })
}
