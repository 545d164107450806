<?xml version="1.0" encoding="UTF-8"?>
<rss version="2.0"><channel>
  <item>
    <guid isPermaLink="false">104</guid><link>https://nile-daily.example/metro</link>
    <pubDate>Fri, 08 Jan 2027 10:50:00 +0200</pubDate>
    <title>اِفْتِتَاح الخَطّ الرابع لمترو الأنفاق</title>
    <description>شهد وزير النقل تشغيل المرحلة الأولى التي تربط حدائق الأشجار بالفسطاط</description>
  </item>
  <item>
    <guid isPermaLink="false">103</guid><link>https://nile-daily.example/book-fair</link>
    <pubDate>Fri, 08 Jan 2027 10:30:00 +0200</pubDate>
    <title>معرض الكتاب يفتح أبوابه</title>
    <description>يشارك 1300 ناشر من ثمانين دولة في الدورة الجديدة</description>
  </item>
  <item>
    <guid isPermaLink="false">102</guid><link>https://nile-daily.example/wheat</link>
    <pubDate>Fri, 08 Jan 2027 10:15:00 +0200</pubDate>
    <title>بدء موسم حصاد القمح</title>
    <description>تستقبل الصوامع محصول المزارعين وسط توقعات بزيادة الإنتاج</description>
  </item>
</channel></rss>
