// A gate that workers await before each unit of work, which holds nested groups to their quotas.
