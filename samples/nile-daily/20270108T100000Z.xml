<?xml version="1.0" encoding="UTF-8"?>
<rss version="2.0"><channel>
  <item>
    <guid isPermaLink="false">102</guid><link>https://nile-daily.example/rain</link>
    <pubDate>Fri, 08 Jan 2027 11:45:00 +0200</pubDate>
    <title>أمطار غزيرة على الإسكندرية</title>
    <description>رفعت المحافظة درجة الاستعداد وأغلقت الميناء أمام الملاحة</description>
  </item>
  <item>
    <guid isPermaLink="false">104</guid><link>https://nile-daily.example/metro</link>
    <pubDate>Fri, 08 Jan 2027 10:50:00 +0200</pubDate>
    <title>اِفْتِتَاح الخَطّ الرابع لمترو الأنفاق</title>
    <description>شهد وزير النقل تشغيل المرحلة الأولى التي تربط حدائق الأشجار بالفسطاط</description>
  </item>
</channel></rss>
