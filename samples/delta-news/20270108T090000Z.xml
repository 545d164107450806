<?xml version="1.0" encoding="UTF-8"?>
<rss version="2.0"><channel>
  <item>
    <guid isPermaLink="false">3</guid><link>https://delta-news.example/rain</link>
    <pubDate>Fri, 08 Jan 2027 10:55:00 GMT</pubDate>
    <title>أمطار غزيرة على الإسكندرية</title>
    <description>رفعت المحافظة درجة الاستعداد وأغلقت الميناء أمام الملاحة</description>
  </item>
  <item>
    <guid isPermaLink="false">2</guid><link>https://delta-news.example/metro</link>
    <pubDate>Fri, 08 Jan 2027 10:10:00 GMT</pubDate>
    <title>افتتاح الخط الرابع لمترو الأنفاق</title>
    <description>شهد وزير النقل تشغيل المرحلة الأولى التي تربط حدائق الأشجار بالفسطاط</description>
  </item>
</channel></rss>
