<?xml version="1.0" encoding="UTF-8"?>
<rss version="2.0"><channel>
  <item>
    <guid isPermaLink="false">1</guid><link>https://delta-news.example/wheat</link>
    <pubDate>Fri, 08 Jan 2027 09:30:00 GMT</pubDate>
    <title>بدء موسم حصاد القمح</title>
    <description>تستقبل الصوامع محصول المزارعين وسط توقعات بزيادة الإنتاج</description>
  </item>
</channel></rss>
