// Items for the tests in this folder.
import ../feed { Item }

// Neither has an identifier, a body or a date.
pub const bare_metro = Item { link: "/metro/1", headline: "افتتاح المترو" }
pub const bare_wheat = Item { link: "/wheat/2", headline: "حصاد القمح" }

// A bare headline with a page of its own.
pub fn numbered(number: Int, headline: Str, date: Str) -> Item {
  Item { id: "{number}", link: "https://nile.example/{number}", headline, date }
}

// No two of these are alike.
pub const headlines = [
  "افتتاح الخط الرابع للمترو",
  "بدء موسم حصاد القمح",
  "أمطار غزيرة على الإسكندرية",
  "ارتفاع إيرادات قناة السويس",
  "كشف أثري جديد بسقارة",
  "تعديل مواعيد قطارات الصعيد",
  "انطلاق معرض الكتاب",
  "فوز منتخب اليد",
  "تطوير ميناء دمياط",
]
