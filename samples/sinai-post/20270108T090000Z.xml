<?xml version="1.0" encoding="UTF-8"?>
<rss version="2.0"><channel>
  <item>
    <guid isPermaLink="false">3</guid><link>https://sinai-post.example/rain</link>
    <pubDate>Fri, 08 Jan 2027 10:45:00 +0200</pubDate>
    <title>أمطار غزيرة على الإسكندرية</title>
    <description>رفعت المحافظة درجة الاستعداد وأغلقت الميناء أمام الملاحة</description>
  </item>
  <item>
    <guid isPermaLink="false">2</guid><link>https://sinai-post.example/book-fair</link>
    <pubDate>Fri, 08 Jan 2027 10:20:00 +0200</pubDate>
    <title>معرض الكتاب يفتح أبوابه</title>
    <description>يشارك 1300 ناشر من ثمانين دولة في الدورة الجديدة</description>
  </item>
</channel></rss>
