.sample { justify-content: end; }
select { width: auto; }
