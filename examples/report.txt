Page 1: words changed
  line 4: "teh" became "the"
  lines 5-6: "tank." became "tank, in the driest month of ... year, when the water is lowest." (13 words)
  line 7 slid down 1200
  old line 7 spilled onto page 2

Page 2: text only moved
  line 2 came from page 1
  lines 3-4 slid down 1200

Page 5: words changed
  line 4: "Never" went from Roman 1000 to Italic 1000

3 pages look different: 1-2, 5.
Remake 2 of 3 sheets:
  sheet 1, pages 1-2
  sheet 3, pages 5-6
