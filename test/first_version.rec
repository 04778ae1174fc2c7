collect record 1: 119 59e7a6d8 {"fingerprint":"82e9466d4c3f5d68132c686a54f16e8920e2150a4553e670e69242bda5aac76e","date":"2027-01-06T08:51:11.375908Z"}
131 e4afb269 {"date":"2027-01-06T08:51:11.377390Z","time":0.001481,"changes":[{"at":0.001394,"project":"volcano","event":{"scored":["bo",80]}}]}
411 3356e452 {"date":"2027-01-06T08:51:11.579575Z","time":0.203666,"changes":[{"at":0.201408,"project":"volcano","event":{"overdue":["ann","sue"]}},{"at":0.201408,"project":"volcano","event":{"overdue":["cy",null]}},{"at":0.201408,"project":"magnets","event":{"overdue":["ann","ray"]}},{"at":0.201408,"project":"magnets","event":{"overdue":["bo","sue"]}},{"at":0.201408,"project":"magnets","event":{"overdue":["cy",null]}}]}
273 e12f0a9a {"date":"2027-01-06T08:51:11.780278Z","time":0.404369,"changes":[{"at":0.403205,"project":"volcano","event":{"overdue":["sue",null]}},{"at":0.403205,"project":"magnets","event":{"overdue":["ray",null]}},{"at":0.403205,"project":"magnets","event":{"overdue":["sue",null]}}]}
120 60db0a0b {"date":"2027-01-06T08:51:12.079426Z","time":0.703517,"changes":[{"at":0.702371,"project":"magnets","event":"cut_off"}]}
120 e5f743bc {"date":"2027-01-06T08:51:12.879480Z","time":1.503571,"changes":[{"at":1.502427,"project":"volcano","event":"cut_off"}]}
