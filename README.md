# Teams Leaving a League

An HTTP service on Postgres for an amateur league whose teams withdraw or merge in midseason.
