stet-draft/1f9cab63-af86-4413-a99a-f72a18f5dcbd	{"id":"1f9cab63-af86-4413-a99a-f72a18f5dcbd","place":"/new-entry#entry","path":"/new-entry","key":"new[[[\"seasons\"],\"{\\\"kind\\\":\\\"list\\\",\\\"isOptional\\\":false,\\\"names\\\":[],\\\"parts\\\":[{\\\"kind\\\":\\\"record\\\",\\\"isOptional\\\":false,\\\"names\\\":[\\\"id\\\",\\\"dates\\\"],\\\"parts\\\":[{\\\"kind\\\":\\\"number\\\",\\\"isOptional\\\":false,\\\"names\\\":[],\\\"parts\\\":[],\\\"rowKey\\\":null,\\\"hasPassword\\\":false},{\\\"kind\\\":\\\"record\\\",\\\"isOptional\\\":false,\\\"names\\\":[\\\"first\\\",\\\"last\\\"],\\\"parts\\\":[{\\\"kind\\\":\\\"record\\\",\\\"isOptional\\\":false,\\\"names\\\":[\\\"month\\\",\\\"day\\\"],\\\"parts\\\":[{\\\"kind\\\":\\\"number\\\",\\\"isOptional\\\":false,\\\"names\\\":[],\\\"parts\\\":[],\\\"rowKey\\\":null,\\\"hasPassword\\\":false},{\\\"kind\\\":\\\"number\\\",\\\"isOptional\\\":false,\\\"names\\\":[],\\\"parts\\\":[],\\\"rowKey\\\":null,\\\"hasPassword\\\":false}],\\\"rowKey\\\":null,\\\"hasPassword\\\":false},{\\\"kind\\\":\\\"record\\\",\\\"isOptional\\\":false,\\\"names\\\":[\\\"month\\\",\\\"day\\\"],\\\"parts\\\":[{\\\"kind\\\":\\\"number\\\",\\\"isOptional\\\":false,\\\"names\\\":[],\\\"parts\\\":[],\\\"rowKey\\\":null,\\\"hasPassword\\\":false},{\\\"kind\\\":\\\"number\\\",\\\"isOptional\\\":false,\\\"names\\\":[],\\\"parts\\\":[],\\\"rowKey\\\":null,\\\"hasPassword\\\":false}],\\\"rowKey\\\":null,\\\"hasPassword\\\":false}],\\\"rowKey\\\":null,\\\"hasPassword\\\":false}],\\\"rowKey\\\":{\\\"typeName\\\":\\\"./site/src/entry_fields.SeasonRow\\\",\\\"positions\\\":[0]},\\\"hasPassword\\\":false}],\\\"rowKey\\\":null,\\\"hasPassword\\\":false}\",[0,\"\",\"\",null,false,[]],[0,\"\",\"\",null,false,[[0,\"\",\"\",null,false,[[0,\"0\",\"0\",null,false,[]],[0,\"\",\"\",null,false,[[0,\"\",\"\",null,false,[[0,\"\",\"\",null,false,[]],[0,\"\",\"\",null,false,[]]]],[0,\"\",\"\",null,false,[[0,\"\",\"\",null,false,[]],[0,\"\",\"\",null,false,[]]]]]]]]]]]]","presets":[[["seasons"],"{\"kind\":\"list\",\"isOptional\":false,\"names\":[],\"parts\":[{\"kind\":\"record\",\"isOptional\":false,\"names\":[\"id\",\"dates\"],\"parts\":[{\"kind\":\"number\",\"isOptional\":false,\"names\":[],\"parts\":[],\"rowKey\":null,\"hasPassword\":false},{\"kind\":\"record\",\"isOptional\":false,\"names\":[\"first\",\"last\"],\"parts\":[{\"kind\":\"record\",\"isOptional\":false,\"names\":[\"month\",\"day\"],\"parts\":[{\"kind\":\"number\",\"isOptional\":false,\"names\":[],\"parts\":[],\"rowKey\":null,\"hasPassword\":false},{\"kind\":\"number\",\"isOptional\":false,\"names\":[],\"parts\":[],\"rowKey\":null,\"hasPassword\":false}],\"rowKey\":null,\"hasPassword\":false},{\"kind\":\"record\",\"isOptional\":false,\"names\":[\"month\",\"day\"],\"parts\":[{\"kind\":\"number\",\"isOptional\":false,\"names\":[],\"parts\":[],\"rowKey\":null,\"hasPassword\":false},{\"kind\":\"number\",\"isOptional\":false,\"names\":[],\"parts\":[],\"rowKey\":null,\"hasPassword\":false}],\"rowKey\":null,\"hasPassword\":false}],\"rowKey\":null,\"hasPassword\":false}],\"rowKey\":{\"typeName\":\"./site/src/entry_fields.SeasonRow\",\"positions\":[0]},\"hasPassword\":false}],\"rowKey\":null,\"hasPassword\":false}",[0,"","",null,false,[]],[0,"","",null,false,[[0,"","",null,false,[[0,"0","0",null,false,[]],[0,"","",null,false,[[0,"","",null,false,[[0,"","",null,false,[]],[0,"","",null,false,[]]]],[0,"","",null,false,[[0,"","",null,false,[]],[0,"","",null,false,[]]]]]]]]]]]],"changes":[[["seasons","[\"./site/src/entry_fields.SeasonRow\",\"0\"]","dates","last","day"],"{\"kind\":\"number\",\"isOptional\":false,\"names\":[],\"parts\":[],\"rowKey\":null,\"hasPassword\":false}",[0,"","",null,false,[]],[0,"3","3",null,false,[]],[2,[0],85100580]]],"fields":{"seasons.0.dates.first.month":[],"seasons.0.dates.first.day":[],"seasons.0.dates.last.month":[],"seasons.0.dates.last.day":[{"label":"Last day","text":"3"}]},"changedAt":1803891601591}
stet-draft/3ef152e9-0dc4-430b-90a2-fbbd30ea8721	{"id":"3ef152e9-0dc4-430b-90a2-fbbd30ea8721","place":"/guide/SWIFT/edit#season","path":"/guide/SWIFT/edit","key":"SWIFT[]","presets":[],"changes":[[["[\"./site/src/entry_fields.SeasonRow\",\"-1\"]","dates","last","month"],"{\"kind\":\"number\",\"isOptional\":false,\"names\":[],\"parts\":[],\"rowKey\":null,\"hasPassword\":false}",[0,"8","8",null,false,[]],[0,"7","7",null,false,[]],[1,[0],-1656926010]]],"fields":{"0.dates.first.month":[],"0.dates.first.day":[],"0.dates.last.month":[{"label":"Last month","text":"July"}],"0.dates.last.day":[]},"changedAt":1803891600379}
stet-draft/43d66073-4afa-4c67-abe1-256d4b26333b	{"id":"43d66073-4afa-4c67-abe1-256d4b26333b","place":"/guide/WHIMBREL/edit#details","path":"/guide/WHIMBREL/edit","key":"WHIMBREL[]","presets":[],"changes":[[["description"],"{\"kind\":\"text\",\"isOptional\":false,\"names\":[],\"parts\":[],\"rowKey\":null,\"hasPassword\":false}",[0,"Look by the river.","Look by the river.",null,false,[]],[0,"It whistles.","It whistles.",null,false,[]]]],"fields":{"description":[{"label":"Description","text":"It whistles."}]},"changedAt":1803891601536}
stet-draft/85ce9322-1fdb-42b9-a26b-5a76178a40fd	{"id":"85ce9322-1fdb-42b9-a26b-5a76178a40fd","place":"/guide/WHIMBREL/edit#season","path":"/guide/WHIMBREL/edit","key":"WHIMBREL[]","presets":[],"changes":[[["[\"./site/src/entry_fields.SeasonRow\",\"233\"]","dates","last","day"],"{\"kind\":\"number\",\"isOptional\":false,\"names\":[],\"parts\":[],\"rowKey\":null,\"hasPassword\":false}",[0,"30","30",null,false,[]],[0,"20","20",null,false,[]],[1,[0],179593030]]],"fields":{"0.dates.first.month":[],"0.dates.first.day":[],"0.dates.last.month":[],"0.dates.last.day":[],"1.dates.first.month":[],"1.dates.first.day":[],"1.dates.last.month":[],"1.dates.last.day":[{"label":"Last day of season 2","text":"20"}]},"changedAt":1803891601536}
draft trails	[{"draft_id":"3ef152e9-0dc4-430b-90a2-fbbd30ea8721","place":"/guide/SWIFT/edit#season","trail":{"since_start":[{"label":"","value":""},{"label":"Seasons","value":"121..227"}],"since_press":[{"label":"","value":""},{"label":"Seasons","value":"121..227"}]}},{"draft_id":"85ce9322-1fdb-42b9-a26b-5a76178a40fd","place":"/guide/WHIMBREL/edit#season","trail":{"since_start":[{"label":"Seasons","value":"74..135 233..273"}],"since_press":[{"label":"Seasons","value":"74..135 233..273"}]}},{"draft_id":"43d66073-4afa-4c67-abe1-256d4b26333b","place":"/guide/WHIMBREL/edit#details","trail":{"since_start":[{"label":"Name","value":"Whimbrel"},{"label":"Scientific name","value":""},{"label":"Kind","value":"flower"},{"label":"Description","value":"Look by the river."}],"since_press":[{"label":"Name","value":"Whimbrel"},{"label":"Scientific name","value":""},{"label":"Kind","value":"flower"},{"label":"Description","value":"Look by the river."}]}}]
