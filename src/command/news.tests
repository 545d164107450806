// Items and folders for the tests in this folder.
import ../feed { Item }
import ./folders { File, Folder, snapshot }

// Neither has an identifier, a body or a date.
pub const bare_metro = Item { link: "/metro/1", headline: "افتتاح المترو" }
pub const bare_wheat = Item { link: "/wheat/2", headline: "حصاد القمح" }

// A bare headline with a page of its own.
pub fn numbered(number: Int, headline: Str, date: Str) -> Item {
  Item { id: "{number}", link: "https://nile.example/{number}", headline, date }
}

// No two of these are alike.
pub const headlines = [
  "افتتاح الخط الرابع للمترو",
  "بدء موسم حصاد القمح",
  "أمطار غزيرة على الإسكندرية",
  "ارتفاع إيرادات قناة السويس",
  "كشف أثري جديد بسقارة",
  "تعديل مواعيد قطارات الصعيد",
  "انطلاق معرض الكتاب",
  "فوز منتخب اليد",
  "تطوير ميناء دمياط",
]

// `time` is on 8 January 2027, as in 09:05.
pub fn in_cairo(time: Str) -> Text { "Fri, 08 Jan 2027 {time}:00 +0200" }

pub const metro = Item {
  id: "101",
  link: "https://nile.example/metro",
  headline: "افتتاح الخط الرابع لمترو الأنفاق",
  summary: "شهد وزير النقل تشغيل المرحلة الأولى التي تربط حدائق الأشجار بالفسطاط",
  date: in_cairo("09:05"),
}

pub const wheat = Item {
  id: "102",
  link: "https://nile.example/wheat",
  headline: "بدء موسم حصاد القمح",
  summary: "تستقبل الصوامع محصول المزارعين وسط توقعات بزيادة الإنتاج",
  date: in_cairo("09:20"),
}

pub const rain = Item {
  id: "103",
  link: "https://nile.example/rain",
  headline: "أمطار غزيرة على الإسكندرية",
  summary: "رفعت المحافظة درجة الاستعداد وأغلقت الميناء أمام الملاحة",
  date: in_cairo("10:45"),
}

pub const canal = Item {
  id: "104",
  link: "https://nile.example/canal",
  headline: "عبور أكبر سفينة حاويات",
  summary: "أعلنت هيئة القناة ارتفاع الحمولات العابرة مقارنة بالشهر الماضي",
  date: in_cairo("11:30"),
}

pub const tomb = Item {
  id: "105",
  link: "https://nile.example/tomb",
  headline: "كشف أثري جديد بالأقصر",
  summary: "عثرت البعثة على مقبرة كاملة تضم توابيت ملونة وتمائم ذهبية",
}

pub const football = Item {
  id: "106",
  link: "https://nile.example/match",
  headline: "الأهلي يفوز بالقمة",
  summary: "سجل المهاجم هدفين خلال الشوط الثاني أمام جمهور غفير",
}

pub const books = Item {
  id: "107",
  link: "https://nile.example/books",
  headline: "معرض الكتاب يفتح أبوابه",
  summary: "يشارك ألف ناشر من سبعين دولة ببرنامج ثقافي حافل",
}

// `time` is in UTC on 4 January 2027, when `folders.hourly` fetches.
pub fn on_monday(time: Str) -> Text { "Mon, 04 Jan 2027 {time}:00 +0000" }

pub const metro_line = Item {
  id: "1",
  link: "https://p.example/story/1",
  headline: "Metro line opens",
  summary: "The minister opened the first stage linking Giza with Fustat on time",
  date: on_monday("05:50"),
}

pub const harvest = Item {
  id: "2",
  link: "https://p.example/story/2",
  headline: "Wheat harvest begins",
  summary: "Silos take the crop from farmers across Minya",
  date: on_monday("05:40"),
}

pub const canal_traffic = Item {
  id: "3",
  link: "https://p.example/story/3",
  headline: "Canal traffic rises",
  summary: "Sixty ships crossed northward carrying grain and fuel",
  date: on_monday("05:30"),
}

pub const storm = Item {
  id: "4",
  link: "https://p.example/story/4",
  headline: "Storm hits Alexandria",
  summary: "Heavy rain closed the port and flooded coastal roads overnight",
  date: on_monday("06:50"),
}

pub const healthy = Folder("healthy", [
  snapshot("20270108T0900Z", [bare_wheat, bare_metro]),
  snapshot("20270108T1000Z", [bare_wheat]),
  File { name: ".DS_Store" },
])

pub const healthy_report = """
  healthy: no faults
    2 versions of the feed, 2 stories, 0 ordinary corrections

  """

// Both stories are reissued. The order of the files' names isn't that of their times.
pub const faulty = Folder("faulty", [
  snapshot("20270108T1100+0200", [Item { ..bare_metro, id: "1" }, Item { ..bare_wheat, id: "2" }]),
  snapshot("20270108T1000Z", [Item { ..bare_metro, id: "3" }, Item { ..bare_wheat, id: "4" }]),
])
