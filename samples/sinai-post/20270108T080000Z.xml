<?xml version="1.0" encoding="UTF-8"?>
<rss version="2.0"><channel>
  <item>
    <guid isPermaLink="false">2</guid><link>https://sinai-post.example/book-fair</link>
    <pubDate>Fri, 08 Jan 2027 09:40:00 +0200</pubDate>
    <title>معرض الكتاب يفتح أبوابه</title>
    <description>يشارك 1200 ناشر من ثمانين دولة في الدورة الجديدة</description>
  </item>
  <item>
    <guid isPermaLink="false">1</guid><link>https://sinai-post.example/canal</link>
    <pubDate>Fri, 08 Jan 2027 09:10:00 +0200</pubDate>
    <title>قناة السويس تسجل رقما قياسيا</title>
    <description>عبرت الممر الملاحي أكبر حمولة يومية منذ افتتاحه</description>
  </item>
</channel></rss>
