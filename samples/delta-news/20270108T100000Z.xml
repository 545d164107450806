<?xml version="1.0" encoding="UTF-8"?>
<rss version="2.0"><channel>
  <item>
    <guid isPermaLink="false">4</guid><link>https://delta-news.example/canal</link>
    <pubDate>Fri, 08 Jan 2027 11:35:00 GMT</pubDate>
    <title>قناة السويس تسجل رقما قياسيا</title>
    <description>عبرت الممر الملاحي أكبر حمولة يومية منذ افتتاحه</description>
  </item>
  <item>
    <guid isPermaLink="false">3</guid><link>https://delta-news.example/rain</link>
    <pubDate>Fri, 08 Jan 2027 10:55:00 GMT</pubDate>
    <title>أمطار غزيرة على الإسكندرية</title>
    <description>رفعت المحافظة درجة الاستعداد وأغلقت الميناء أمام الملاحة</description>
  </item>
</channel></rss>
