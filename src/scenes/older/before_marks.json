{"title":"Trial binder","draft":{"rows":["volume",{"item":{"divider":"A"}},{"item":{"document":{"id":1,"title":"One","pages":1,"version":1}}}],"capacity":500},"register":[[1,"1"],[2,"2"]],"editions":[{"date":"2027-01-09","outline":{"rows":["volume",{"item":{"divider":"A"}},{"item":{"document":{"id":1,"title":"One","pages":1,"version":1}}},{"item":{"document":{"id":2,"title":"Two","pages":2,"version":1}}}],"capacity":500}},{"date":"2027-01-09","outline":{"rows":["volume",{"item":{"divider":"A"}},{"item":{"document":{"id":1,"title":"One","pages":1,"version":1}}}],"capacity":500}}],"holders":[{"name":"Ann"},{"name":"Bo","edition":1}],"set_aside":[{"id":2,"title":"Two","pages":2,"version":1}]}