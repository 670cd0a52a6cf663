# Net Channel Hour Plan

An HTTP service on Postgres that picks a shortwave channel for each hour of an emergency net's day.
