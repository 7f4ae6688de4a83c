import test_tabs { css, open_tab }

test "the batch is drawn" with test_tabs { expect open_tab("/").count(css(".doll")) == 3 }
