àfÑ	Ï&3SqšÝ0Î#¼þZýÞ0ž¢“»r¦‡»q¾O±