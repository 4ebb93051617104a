{"title":"Trial binder","draft":{"rows":["volume",{"item":{"divider":"Pleadings"}},{"item":{"document":{"id":3,"title":"Lease","pages":10,"version":1}}},{"item":{"document":{"id":1,"title":"Complaint","pages":10,"version":2}}},"volume",{"item":{"divider":"Exhibits"}},{"item":{"document":{"id":4,"title":"Photos","pages":10,"version":1}}},{"item":{"document":{"id":5,"title":"Survey","pages":10,"version":1}}}],"capacity":500},"register":[[1,"1"],[2,"2"],[3,"3"],[4,"4"],[5,"5"]],"editions":[{"date":"2027-01-09","outline":{"rows":["volume",{"item":{"divider":"Pleadings"}},{"item":{"document":{"id":1,"title":"Complaint","pages":10,"version":1}}},{"item":{"document":{"id":2,"title":"Answer","pages":10,"version":1}}},"volume",{"item":{"divider":"Exhibits"}},{"item":{"document":{"id":3,"title":"Lease","pages":10,"version":1}}},{"item":{"document":{"id":4,"title":"Photos","pages":10,"version":1}}}],"capacity":500}},{"date":"2027-01-09","outline":{"rows":["volume",{"item":{"divider":"Pleadings"}},{"item":{"document":{"id":3,"title":"Lease","pages":10,"version":1}}},{"item":{"document":{"id":1,"title":"Complaint","pages":10,"version":2}}},"volume",{"item":{"divider":"Exhibits"}},{"item":{"document":{"id":4,"title":"Photos","pages":10,"version":1}}},{"item":{"document":{"id":5,"title":"Survey","pages":10,"version":1}}}],"capacity":500}}],"holders":[{"name":"Ann","edition":1}],"set_aside":[{"id":2,"title":"Answer","pages":10,"version":1}]}